// The settings that a person would see in a file, which are more than configparser finds. It takes
// an indented line for more of the value above, and doesn't look inside `host=db;password=…`.
import ./config { Config }

// `source` is the section and key under which configparser has this text.
pub data Setting { section: Text, key: Text, value: Text, source: (Text, Text) }

const delimiters = ascii_set("=:")
const separators = ascii_set(" \t;,&?#\"'(\{})")

fn header_in(line: Str) -> Str? {
  (name, some(_)) = (try line.strip_prefix("[")).cut_last(']') else return none
  name
}

fn setting_in(line: Str) -> (Text, Text)? {
  at = try line.find_in(delimiters)
  (line[..at].trim(), line[at + 1..].trim())
}

// Returns what's between the quotes, if the text begins with one.
pub fn quoted_start(text: Str) -> Str? {
  if text.starts_with("\"") { return text[1..].cut('"').0 }
  (try text.strip_prefix("'")).cut('\'').0
}

// Finds `a=1;b=2`, `--a=1`, `a: 1` and `"a":1`. Other colons are those of URLs, ports and times.
fn settings_within(line: Str) -> List<(Text, Text)> {
  uniform = line.replace(": ", "=").replace("\":", "=")
  pieces = uniform.split('=').list()
  List.filled_by(pieces.size - 1, i => {
    words = pieces[i].trim_chars(separators).split_in(separators)
    rest = pieces[i + 1].trim()
    value = quoted_start(rest) else rest.split_in(separators)[0]
    (copy words[words.size - 1].trim_chars("-"), copy value)
  })
}

// `header` is the last one that a person has seen, which may have been indented into a value.
fn inside_value(value: Str, source: (Text, Text), edit header: Text) -> List<Setting> {
  var found = List<Setting>()
  for number, line in value.lines() {
    var pairs = settings_within(line)
    if number > 0 {
      if header_in(line) is some(name) { header = name }
      if setting_in(line) is some(pair) { pairs.push_unique(pair) }
    }

    for (key, inner) in pairs {
      found.push(Setting { section: header, key, value: inner, source })
    }
  }

  found
}

pub spec fn lists(settings: [Setting], section: Str, key: Str, value: Str) -> Bool {
  any setting in settings {
    setting.source.0 == section and setting.key == key and setting.value == value
  }
}

pub fn settings_of(settings: Config) -> List<Setting> {
  // These include all of configparser's.
  claim every name, section in settings {
    every key, value in section { lists(result, name, key, value) }
  }

  var found = List<Setting>()
  for name, section in settings {
    var header = copy name
    for key, value in section {
      found.push(Setting { section: header, key, value, source: (name, key) })
      found.append(inside_value(value, (name, key), edit header))
    }
  }

  found
}
