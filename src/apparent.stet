// The settings that a person would see in a file, which are more than configparser finds. It takes
// an indented line for more of the value above, and doesn't look inside `host=db;password=…`.
import ./config { Config }
import ./lines { Line, Place }

pub type Form =
  | keyed
  | indented  // Its key is all that's before the = or : on an indented line.
  | keyless   // It's a password because of where it stands, as in a URL.

// `place` is the line of configparser's that it's written in. `header` is the last one that a
// person sees above it, which differs from that line's section if it was indented into a value.
pub data Setting { header: Text, key: Text, value: Text, place: Place, form: Form = :keyed }

const delimiters = ascii_set("=:")
const spaces = ascii_set(" \t")
const separators = ascii_set(" \t;,&?#\"'(\{})")
const quotes = ascii_set("\"'")
const around_option = ascii_set("-\"',")
const after_tag_name = ascii_set(" \t\n>")

// Only these are taken for a key before a colon with no space after it.
const labels: List<Text> = ["password", "passwort", "kennwort"]

// configparser drops a line's first = or :, and the spaces around it. Each of these ends a
// command's word in another way.
const dropped_delimiters: List<Text> = ["=", ":", "= ", ": ", " "]

// A password with more parts between @ signs is found by its beginning.
const max_url_parts = 8

fn header_in(line: Str) -> Str? {
  (name, some(_)) = (try line.strip_prefix("[")).cut_last(']') else return none
  name
}

pub fn headers_in(value: Str) -> List<Text> {
  rest = value.cut('\n').1 else return []
  rest.lines().filter_map(line => header_in(line).map(name => copy name))
}

fn setting_in(line: Str) -> (Text, Text)? {
  at = try line.find_in(delimiters)
  (line[..at].trim(), line[at + 1..].trim())
}

// Returns what's between the quotes, if the text begins with one.
pub fn quoted_start(text: Str) -> Str? {
  if text.starts_with("\"") { return text[1..].cut('"').0 }
  (try text.strip_prefix("'")).cut('\'').0
}

fn first_word(text: Str) -> Str { text[..text.find_in(spaces) else text.size] }

fn ends_with_quote(text: Str) -> Bool {
  text.trim_end().bytes.last() is some(byte) and quotes.has(byte)
}

// The key may be an index, as in `$cfg['a']`.
pub fn key_at_end(text: Str) -> Str {
  unbracketed = text.trim_end().trim_suffix("]")
  named = if ends_with_quote(unbracketed) { unbracketed } else { text }
  words = named.trim_chars(separators).split_in(separators)
  words[words.size - 1].trim_chars("-")
}

// Each name in `$cfg['a']['b']` is a key.
fn keys_at_end(text: Str) -> Set<Text> {
  var keys = Set.of([copy key_at_end(text)]), rest = text.trim_end()
  while rest.ends_with("]") and rest.cut_last('[') is (before, some(index)) {
    if quoted_start(index.trim()) is some(name) { keys.add(name) }
    rest = before
  }

  keys
}

// Finds `a=1;b=2`, `--a=1`, `a => 1`, `a: 1`, `"a":1` and `"a" :1`. Most other colons are those of
// URLs, ports and times.
fn assignments_in(line: Str) -> List<(Text, Text)> {
  tight = line.split(':').map(part => if ends_with_quote(part) { part.trim_end() } else { part })
  uniform =
    tight.join(":").replace("=>", "=").replace(": ", "=").replace("\":", "=").replace("':", "=")
  pieces = uniform.split('=').list()
  var found = List<(Text, Text)>()
  for i in 1..pieces.size {
    keys = keys_at_end(pieces[i - 1])
    for value in values_at(pieces[i].trim(), ends_with_key: i + 1 < pieces.size) {
      for key in keys { found.push((key, value)) }
    }
  }

  found
}

// Punctuation may end a value or be part of it, so this returns both the shortest and the longest.
fn values_at(text: Str, ends_with_key: Bool) -> List<Text> {
  if quoted_start(text) is some(quoted) { return [quoted] }
  words = text.split_in(separators)
  next_key = if ends_with_key { words[words.size - 1] } else { "" }
  longest = text.trim_suffix(next_key).split_in(spaces)[0].trim_chars(separators)
  if longest.size > words[0].size { [words[0], longest] } else { [words[0]] }
}

// Finds `Passwort:1`.
fn labeled_in(line: Str) -> List<(Text, Text)> {
  var found = List<(Text, Text)>(), rest = line
  while rest.cut(':') is (before, some(after)) {
    if labels.any(label => before.last_bytes(label.size).equals_no_case_ascii(label)) {
      value = first_word(after)
      if not value.is_empty() { found.push((key_at_end(before), value)) }
    }

    rest = after
  }

  found
}

// Finds `--a 1` and `"--a 1"`. A quote may also be part of a value, so this tries both readings.
fn options_in(line: Str) -> List<(Text, Text)> {
  spaced = " {line}".replace("\t-", " -")
  unquoted = spaced.replace("\"-", " -").replace("'-", " -")
  var options = copy spaced.split_text(" -")[1..]
  if unquoted != spaced { options.extend(unquoted.split_text(" -")[1..]) }

  var found = List<(Text, Text)>()
  for option in options {
    word = first_word(option)
    (name, rest) = (word.trim_chars(around_option), option[word.size..].trim())
    if name.has('=') or rest.is_empty() { continue }
    value = quoted_start(rest.trim_prefix("\\")) else first_word(rest).trim_chars(quotes)
    found.push((name, value))
    if value.find_in(quotes) is some(end) { found.push((name, value[..end])) }
  }

  found
}

// Finds `<a>1</a>`.
fn elements_in(line: Str) -> List<(Text, Text)> {
  pieces = line.split_text("</")
  var found = List<(Text, Text)>()
  for i in 1..pieces.size {
    (name, some(_)) = pieces[i].cut('>') else continue
    (_, some(value)) = pieces[i - 1].cut_last('>') else continue
    found.push((name, value))
  }

  found
}

// Returns the elements that span a value's lines, by the number of the line on which each ends.
fn long_elements_in(value: Str) -> Map<Int, (Text, Text)> {
  var found = Map<Int, (Text, Text)>()
  if not value.contains("</") { return found }

  // A name has to be opened first, or a script's `</srv/token >log` would pass for a closing tag.
  var opened = Set<Text>(), number = 0
  for piece in value.split('>') {
    number += piece.count("\n")
    (content, some(tag)) = piece.cut_last('<') else continue
    name = tag[..tag.find_in(after_tag_name) else tag.size]
    key = name.strip_prefix("/") else {
      opened.add(name.lower_ascii())
      continue
    }

    if piece.has('\n') and opened.has(key.lower_ascii()) { found[number] = (key, content.trim()) }
  }

  found
}

// Finds `scheme://user:1@host`. If a URL is a line of its own, configparser takes its scheme for
// the key, so a value may begin with the slashes.
fn url_passwords_in(line: Str) -> List<Text> {
  var found = List<Text>()
  unescaped = ":{line}".replace(`\/`, "/")
  pieces = unescaped.split_text("://")
  for i in 1..pieces.size {
    // After just a user's name, :// begins a password and not another URL.
    is_user = pieces[i].find_in(separators) is none and not pieces[i].has(':')
    url = pieces[i..].first_items(if is_user { 2 } else { 1 }).join("://")
    (user, some(rest)) = url.split_in(spaces)[0].cut(':') else continue

    // Digits and a slash may also begin a password, so they're a port only if the @ is in a query.
    is_port = rest.cut('/') is (number, some(_))
      and number.parse_digits(10) is not none
      and (user.has('?') or rest.cut('@').0.has('?'))
    if user.has('/') or is_port { continue }

    // An @ may also be in the password, or after the host, so any of them may end the password.
    parts = rest.split('@').list()
    for count in 1..min(parts.size, max_url_parts) {
      password = parts[..count].join("@")
      if not password.is_empty() { found.push(password) }
    }
  }

  found
}

pub fn names_mysql(text: Str) -> Bool { text.contains("mysql") or text.contains("mariadb") }

// Finds `mysql -p1`. For other programs, -p is seldom a password.
fn mysql_passwords_in(line: Str) -> List<Text> {
  var found = List<Text>(), rest = line, is_mysql = false
  loop {
    word = first_word(rest)
    if is_mysql and word.starts_with("-p") and word != "-p" {
      found.push(word[2..])
      if quoted_start(rest[2..]) is some(quoted) { found.push(quoted) }
    }

    if word.size == rest.size { return found }
    is_mysql = is_mysql or names_mysql(word)
    rest = rest[word.size + 1..]
  }
}

fn as_settings(
  pairs: [(Text, Text)],
  passwords: [Text],
  header: Str,
  place: Place,
) -> List<Setting> {
  pairs.map(((key, value)) => Setting { header, key, value, place })
    + passwords.map(value => Setting { header, key: "password", value, place, form: :keyless })
}

fn settings_within(line: Str, header: Str, place: Place) -> List<Setting> {
  pairs = assignments_in(line) + labeled_in(line) + options_in(line) + elements_in(line)
  as_settings(pairs, url_passwords_in(line) + mysql_passwords_in(line), header, place)
}

// If a command is a line of its own, as in a crontab, configparser takes its beginning for the key.
fn in_command(key: Str, value: Str, header: Str, place: Place) -> List<Setting> {
  may_have_option = key.has('-') and key.find_in(spaces) is not none
  if not names_mysql(key) and not may_have_option { return [] }
  dropped_delimiters.flat_map(delimiter => {
    line = "{key}{delimiter}{value.cut('\n').0}"
    as_settings(options_in(line), mysql_passwords_in(line), header, place)
  })
}

// `header` is the last one that a person has seen, which may have been indented into a value.
fn inside_value(section: Text, key: Text, value: Str, edit header: Text) -> List<Setting> {
  place = Place { section, key }
  elements = long_elements_in(value)
  var found = in_command(key, value, header, place)
  for number, line in value.lines() {
    if number > 0 and header_in(line) is some(name) { header = name }
    var settings = settings_within(line, header, place)
    if number > 0
        and setting_in(line) is some(pair)
        and not settings.any(other => (other.key, other.value) == pair) {
      settings.push(Setting { header, key: pair.0, value: pair.1, place, form: :indented })
    }

    found.append(settings)
    if elements.get(number) is some((name, content)) {
      found.push(Setting { header, key: name, value: content, place })
    }
  }

  found
}

// Returns the settings in one line. `indented_header` is one that a person sees above it.
pub fn settings_in(line: Line, indented_header: Text? = none) -> List<Setting> {
  Line { place, value } = line
  var header: Text = indented_header else place.section
  key = place.key else return settings_within(place.section, header, place)
  own = Setting { header, key, value, place }
  [own] + inside_value(place.section, key, value, edit header)
}

pub spec fn lists(settings: [Setting], section: Str, key: Str, value: Str) -> Bool {
  any setting in settings {
    setting.form is :keyed
      and setting.place.section == section
      and setting.key == key
      and setting.value == value
  }
}

pub fn settings_of(settings: Config) -> List<Setting> {
  // These include all of configparser's.
  claim every name, section in settings {
    every key, value in section { lists(result, name, key, value) }
  }

  var found = List<Setting>()
  for name, section in settings {
    found.append(settings_within(name, name, Place { section: name }))
    var header = copy name
    for key, value in section {
      found.push(Setting { header, key, value, place: Place { section: name, key } })
      found.append(inside_value(name, key, value, edit header))
    }
  }

  found
}
