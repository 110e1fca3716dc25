// Settings for the other tests, written by hand or generated.
import ./config { Config }
import ./customer { Customer }
import ./ini { Ini }
import ./outlining { Outline }
import ./patterns { Patterns }
import ./redaction

pub fn parsed(text: Str) -> Config { Ini.parse(text, :utf8) }

pub fn marking(secret: [Text]) -> Patterns { Patterns(secret) }

pub fn outlines_of(customers: [Customer]) -> List<Outline> {
  outlining.recognize(redaction.redact(customers))
}

// There are few names and values, so that generated files overlap.
pub table SectionName | text: Str {
  web                 | "web"
  database            | "db"
  defaults            | "DEFAULT"
  odd                 | " a] [ü "
}

pub table KeyName | text: Str {
  root            | "root"
  upper_root      | "Root"
  size            | "max größe"
  password        | "password"
}

pub table Value | text: Str {
  empty         | ""
  on            | "on"
  path          | "/srv/anna/www"
  twice         | "bert@bert.example"
  braces        | "\{account} \{\{anna}}"
  symbols       | "100% = %(root)s ; # €"
  lines         | "\na\n\n[b]\nc = d"
}

// A line with no setting only adds its section.
pub data SampleLine { section: SectionName, setting: (KeyName, Value)? }

pub fn config_of(lines: [SampleLine]) -> Config {
  var settings: Config = Map()
  for line in lines {
    edit section = settings.get_or_insert(line.section.text, Map())
    if line.setting is some((key, value)) { section[key.text] = value.text }
  }

  settings
}

// Names the customers c0, c1 and so on.
pub fn customers_with(files: [Config]) -> List<Customer> {
  List.filled_by(files.size, i => Customer { account: "c{i}", settings: files[i] })
}

// Takes files with a space for each line break, and how many customers have each.
pub fn fleet(files: [(Int, Str)]) -> List<Customer> {
  customers_with(
    files.flat_map(((copies, text)) => List.filled(copies, parsed(text.replace(" ", "\n"))))
  )
}
