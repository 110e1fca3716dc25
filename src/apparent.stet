// The settings that a person would see in a file, which are more than configparser finds. It takes
// an indented line for more of the value above, and doesn't look inside `host=db;password=…`.
import ./config { Config }
import ./lines { Line, Place }
import ./scanning

pub type Form =
  | keyed
  | indented  // Its key is all that's before the = or : on an indented line.
  | keyless   // It's a password because of where it stands, as in a URL.

// `place` is the line of configparser's that it's written in. `header` is the last one that a
// person sees above it, which differs from that line's section if it was indented into a value.
pub data Setting { header: Text, key: Text, value: Text, place: Place, form: Form = :keyed }

const delimiters = ascii_set("=:")

// configparser drops a line's first = or :, and the spaces around it. Each of these ends a
// command's word in another way.
const dropped_delimiters: List<Text> = ["=", ":", "= ", ": ", " "]

fn header_in(line: Str) -> Str? {
  (name, some(_)) = (try line.strip_prefix("[")).cut_last(']') else return none
  name
}

pub fn headers_in(value: Str) -> List<Text> {
  rest = value.cut('\n').1 else return []
  rest.lines().filter_map(line => header_in(line).map(name => copy name))
}

fn setting_in(line: Str) -> (Text, Text)? {
  at = try line.find_in(delimiters)
  (line[..at].trim(), line[at + 1..].trim())
}

fn as_settings(
  pairs: [(Text, Text)],
  passwords: [Text],
  header: Str,
  place: Place,
) -> List<Setting> {
  pairs.map(((key, value)) => Setting { header, key, value, place })
    + passwords.map(value => Setting { header, key: "password", value, place, form: :keyless })
}

fn settings_within(line: Str, header: Str, place: Place) -> List<Setting> {
  as_settings(scanning.pairs_in(line), scanning.passwords_in(line), header, place)
}

// If a command is a line of its own, as in a crontab, configparser takes its beginning for the key.
fn in_command(key: Str, value: Str, header: Str, place: Place) -> List<Setting> {
  if not scanning.names_mysql(key) and not scanning.may_have_option(key) { return [] }
  dropped_delimiters.flat_map(delimiter => {
    line = "{key}{delimiter}{value.cut('\n').0}"
    as_settings(scanning.options_in(line), scanning.mysql_passwords_in(line), header, place)
  })
}

// `header` is the last one that a person has seen, which may have been indented into a value.
fn inside_value(section: Text, key: Text, value: Str, edit header: Text) -> List<Setting> {
  place = Place { section, key }
  elements = scanning.long_elements_in(value)
  var found = in_command(key, value, header, place)
  for number, line in value.lines() {
    if number > 0 and header_in(line) is some(name) { header = name }
    var settings = settings_within(line, header, place)
    if number > 0
        and setting_in(line) is some(pair)
        and not settings.any(other => (other.key, other.value) == pair) {
      settings.push(Setting { header, key: pair.0, value: pair.1, place, form: :indented })
    }

    found.append(settings)
    if elements.get(number) is some((name, content)) {
      found.push(Setting { header, key: name, value: content, place })
    }
  }

  found
}

// Returns the settings in one line. `indented_header` is one that a person sees above it.
pub fn settings_in(line: Line, indented_header: Text? = none) -> List<Setting> {
  Line { place, value } = line
  var header: Text = indented_header else place.section
  key = place.key else return settings_within(place.section, header, place)
  own = Setting { header, key, value, place }
  [own] + inside_value(place.section, key, value, edit header)
}

pub spec fn lists(settings: [Setting], section: Str, key: Str, value: Str) -> Bool {
  any setting in settings {
    setting.form is :keyed
      and setting.place.section == section
      and setting.key == key
      and setting.value == value
  }
}

pub fn settings_of(settings: Config) -> List<Setting> {
  // These include all of configparser's.
  claim every name, section in settings {
    every key, value in section { lists(result, name, key, value) }
  }

  var found = List<Setting>()
  for name, section in settings {
    found.append(settings_within(name, name, Place { section: name }))
    var header = copy name
    for key, value in section {
      found.push(Setting { header, key, value, place: Place { section: name, key } })
      found.append(inside_value(name, key, value, edit header))
    }
  }

  found
}
