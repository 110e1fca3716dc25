// Reads each NAME.json in one of FACTORED's folders.
import io
import ./folders { path_in, stem_of }

// Both Maps go by the file's name without .json. `unreadable` has each one's reason.
pub data Listing {
  files: Map<Text, List<u8>> = Map(),
  unreadable: Map<Text, Text> = Map(),
  skipped: List<Text> = [],
}

spec fn is_json_file(name: Str) -> Bool { name.size > 5 and name.ends_with(".json") }

spec fn Listing.covers(self, name: Text) -> Bool {
  not is_json_file(name) or (stem_of(name, ".json") is some(stem) and @files.has(stem))
}

pub fn Listing.read(folder: Path) -> Listing {
  // No NAME.json is left out.
  claim if succeeds and result.unreadable.is_empty() {
    any io.list_names(listed) returned names {
      listed == folder and every name in names { result.covers(name) }
    }
  }

  names = io.list_names(folder)
  var listing = Listing {}
  for done, name in names {
    invariant not listing.unreadable.is_empty() or every i in 0..done { listing.covers(names[i]) }

    stem = stem_of(name, ".json") else {
      listing.skipped.push(name)
      continue
    }

    listing.files[stem] = io.read(path_in(folder, name)) catch e {
      listing.unreadable[stem] = "{e}"
      continue
    }
  }

  listing
}
