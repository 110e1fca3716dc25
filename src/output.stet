// Lays out the files of the result, and checks them by regenerating and rereading every customer.
import file_trees
import json { Json }
import system
import ./config { Config }
import ./customer { Customer }
import ./factoring { Factoring, Record }
import ./ini { Ini }

// The contents of each file, by its path.
type Files = Map<Text, List<u8>>

// Only `Output.factored` and `Output.generated` make one, so nothing unchecked can be saved.
pub type Output { folders: List<Text>, files: Files }

pub data Mismatch { account: Text }
pub data Mismatches { accounts: List<Text> }

const report_path: Text = "report.txt"

fn profile_path(name: Str) -> Text { "profiles/{name}.json" }
fn record_path(account: Str) -> Text { "customers/{account}.json" }
fn regenerated_path(account: Str) -> Text { "regenerated/{account}.ini" }
fn generated_path(account: Str) -> Text { "{account}.ini" }

// This works from the bytes that will be saved, so it shows that they're all that's needed.
fn regenerate(files: Files, account: Str) -> List<u8>? {
  record = json.decode<Record>(try files.get(record_path(account))) catch _ { return none }
  templates: Config = match record.profile {
    some(name) => json.decode<Config>(try files.get(profile_path(name))) catch _ { return none }
    none => Map()
  }

  Ini.render(record.rebuild(account, templates), record.encoding)
}

fn reads_back(contents: List<u8>, customer: Customer) -> Bool {
  settings = Ini.parse(contents, customer.encoding) catch _ { return false }
  settings == customer.settings
}

fn regenerate_checked(files: Files, customer: Customer) -> List<u8>? {
  // A file passes only if configparser reread those bytes, and found the original's settings.
  claim if result is some(passed) {
    any Ini.parse(reread, _) returned found { reread == passed and found == customer.settings }
  }

  contents = try regenerate(files, customer.account)
  if reads_back(contents, customer) { contents } else { none }
}

fn json_file<T: Json>(value: T) -> List<u8> {
  claim json.means(result, value)

  "{json.pretty(json.encode(value))}\n".into_bytes()
}

spec fn has_json<T: Json>(files: Files, path: Text, value: T) -> Bool {
  files.get(path) is some(contents) and json.means(contents, value)
}

// No file may take the place of another, which might already have been checked.
fn add_new(edit files: Files, path: Text, take contents: List<u8>) {
  require not files.has(path)

  files[path] = contents
}

// It has the report, every profile and every customer's record, as they were worked out.
pub spec fn Output.holds(self, customers: [Customer], factored: Factoring) -> Bool {
  @files.get(report_path) == factored.report.bytes
    and (every profile in factored.profiles {
      has_json(@files, profile_path(profile.name), profile.templates)
    })
    and every i, customer in customers {
      factored.records.get(i) is some(record)
        and has_json(@files, record_path(customer.account), record)
    }
}

// configparser has read the very bytes of the customer's file, and found the original's settings.
pub spec fn Output.was_reread(self, customer: Customer) -> Bool {
  any Ini.parse(reread, _) returned found {
    @files.get(regenerated_path(customer.account)) == reread and found == customer.settings
  }
}

pub fn Output.factored(customers: [Customer], factored: Factoring) -> Output {
  require factored.records.size == customers.size
  claim if succeeds { result.holds(customers, factored) }
  claim if succeeds {
    every customer in customers { result.was_reread(customer) }
  }

  var files: Files = Map()
  add_new(edit files, report_path, factored.report.bytes)
  for profile in factored.profiles {
    add_new(edit files, profile_path(profile.name), json_file(profile.templates))
  }

  for i, customer in customers {
    add_new(edit files, record_path(customer.account), json_file(factored.records[i]))
  }

  for customer in customers {
    contents = regenerate_checked(files, customer) else fail Mismatch { account: customer.account }
    add_new(edit files, regenerated_path(customer.account), contents)
  }

  Output { folders: ["profiles", "customers", "regenerated"], files }
}

spec fn has_reread(files: Files, customer: Customer) -> Bool {
  any Ini.parse(reread, encoding) returned found {
    files.get(generated_path(customer.account)) == reread
      and encoding == customer.encoding
      and found == customer.settings
  }
}

// It has nothing but each customer's file, in which configparser has found just its settings.
pub spec fn Output.is_generated_from(self, customers: [Customer]) -> Bool {
  @folders.is_empty()
    and @files.size == customers.size
    and every customer in customers { has_reread(@files, customer) }
}

pub fn Output.generated(customers: [Customer]) -> Output {
  claim if succeeds { result.is_generated_from(customers) }

  var files: Files = Map(), accounts = List<Text>()
  for done, customer in customers {
    invariant files.size == done
    invariant not accounts.is_empty() or every i in 0..done { has_reread(files, customers[i]) }

    contents = Ini.render(customer.settings, customer.encoding)
    if not reads_back(contents, customer) { accounts.push(customer.account) }
    add_new(edit files, generated_path(customer.account), contents)
  }

  if not accounts.is_empty() { fail Mismatches { accounts } }
  Output { folders: [], files }
}

// A claim can't see what a closure writes, so this function gives the bytes a name.
fn write_file(edit tree: file_trees.TreeWriter, path: Text, contents: List<u8>) {
  claim if succeeds { file_trees.TreeWriter.add_file(name: path) returned _ }

  tree.add_file(path, add => add(contents))
}

// The folder has to be new, and appears whole or not at all. It holds secrets, so only its owner
// can read it.
pub fn Output.save(self, folder: Path) {
  claim if succeeds { file_trees.save_tree_with(to: folder) returned _ }
  claim if succeeds {
    every path, contents in @files { write_file(_, path, contents) returned _ }
  }

  claim before write_file(_, path, contents) { @files.get(path) == contents }

  options = system.TreeOptions {
    max_total_bytes: Size.largest(),
    max_entries: Size.largest(),
    allow_control_chars: true,
    mode: 0o600,
  }

  file_trees.save_tree_with(folder, options, tree => {
    for name in @folders { tree.add_folder(name) }
    for path, contents in @files { write_file(edit tree, path, contents) }
  })
}
