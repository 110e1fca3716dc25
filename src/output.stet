// Lays out the files of the result, and checks them by regenerating and rereading every customer.
import file_trees
import json
import system
import ./config { Config }
import ./customer { Customer }
import ./factoring { Factoring, Record }
import ./ini { Ini }

// The contents of each file, by its path.
type Files = Map<Text, List<u8>>

// Only `Output.checked` makes one, so nothing unchecked can be saved.
pub type Output { files: Files }

pub data Mismatch { account: Text }

fn profile_path(name: Str) -> Text { "profiles/{name}.json" }
fn record_path(account: Str) -> Text { "customers/{account}.json" }

// This works from the bytes that will be saved, so it shows that they're all that's needed.
fn regenerate(files: Files, account: Str) -> List<u8>? {
  record = json.decode<Record>(try files.get(record_path(account))) catch _ { return none }
  templates: Config = match record.profile {
    some(name) => json.decode<Config>(try files.get(profile_path(name))) catch _ { return none }
    none => Map()
  }

  Ini.render(record.rebuild(account, templates), record.encoding)
}

fn regenerate_checked(files: Files, customer: Customer) -> List<u8>? {
  // A file passes only if configparser reread those bytes, and found the original's settings.
  claim if result is some(passed) {
    any Ini.parse(reread, _) returned found { reread == passed and found == customer.settings }
  }

  contents = try regenerate(files, customer.account)
  settings = Ini.parse(contents, customer.encoding) catch _ { return none }
  if settings == customer.settings { contents } else { none }
}

fn json_file(encoded: Str) -> List<u8> { concat([json.pretty(encoded), "\n"]) }

pub fn Output.checked(customers: [Customer], factored: Factoring) -> Output {
  require factored.records.size == customers.size

  var files: Files = Map()
  files["report.txt"] = factored.report.bytes
  for profile in factored.profiles {
    files[profile_path(profile.name)] = json_file(json.encode(profile.templates))
  }

  for i, customer in customers {
    files[record_path(customer.account)] = json_file(json.encode(factored.records[i]))
  }

  for customer in customers {
    contents = regenerate_checked(files, customer) else fail Mismatch { account: customer.account }
    files["regenerated/{customer.account}.ini"] = contents
  }

  Output { files }
}

// The folder has to be new, and appears whole or not at all. It holds secrets, so only its owner
// can read it.
pub fn Output.save(self, folder: Path) {
  options = system.TreeOptions {
    max_total_bytes: Size.largest(),
    max_entries: Size.largest(),
    allow_control_chars: true,
    mode: 0o600,
  }

  file_trees.save_tree_with(folder, options, tree => {
    for name in ["profiles", "customers", "regenerated"] { tree.add_folder(name) }
    for path, contents in @files { tree.add_file(path, add => add(contents)) }
  })
}
