// Reads each NAME.json in one of FACTORED's folders.
import io

// Both Maps go by the file's name without .json. `unreadable` has each one's reason.
pub data Listing {
  files: Map<Text, List<u8>> = Map(),
  unreadable: Map<Text, Text> = Map(),
  skipped: List<Text> = [],
}

fn path_in(folder: Path, name: Str) -> Path { "{folder}/{name}" }

fn stem_of(name: Str) -> Str? {
  stem = try name.strip_suffix(".json")
  if stem.is_empty() { none } else { stem }
}

pub fn Listing.read(folder: Path) -> Listing {
  var listing = Listing {}
  for name in io.list_names(folder) {
    stem = stem_of(name) else {
      listing.skipped.push(name)
      continue
    }

    listing.files[stem] = io.read(path_in(folder, name)) catch e {
      listing.unreadable[stem] = "{e}"
      continue
    }
  }

  listing
}
