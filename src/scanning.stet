// Finds the settings that are written inside a text, as in `host=db;password=…`. Where a text has
// several readings, it returns them all. scanning.tests has an example of each form.

const spaces = ascii_set(" \t")
const separators = ascii_set(" \t;,&?#\"'(\{})")
const quotes = ascii_set("\"'")

// Returns each key and its value, whether or not the key is a secret's.
pub fn pairs_in(line: Str) -> List<(Text, Text)> {
  assignments_in(line) + labeled_in(line) + options_in(line) + elements_in(line)
}

// Returns what's a password because of where it stands.
pub fn passwords_in(line: Str) -> List<Text> { url_passwords_in(line) + mysql_passwords_in(line) }

// Returns what's between the quotes, if the text begins with one.
pub fn quoted_start(text: Str) -> Str? {
  if text.starts_with("\"") { return text[1..].cut('"').0 }
  (try text.strip_prefix("'")).cut('\'').0
}

fn first_word(text: Str) -> Str { text[..text.find_in(spaces) else text.size] }

fn ends_with_quote(text: Str) -> Bool {
  text.trim_end().bytes.last() is some(byte) and quotes.has(byte)
}

// The key may be an index, as in `$cfg['a']`.
pub fn key_at_end(text: Str) -> Str {
  unbracketed = text.trim_end().trim_suffix("]")
  named = if ends_with_quote(unbracketed) { unbracketed } else { text }
  words = named.trim_chars(separators).split_in(separators)
  words[words.size - 1].trim_chars("-")
}

// Each name in `$cfg['a']['b']` is a key.
fn keys_at_end(text: Str) -> Set<Text> {
  var keys = Set.of([copy key_at_end(text)]), rest = text.trim_end()
  while rest.ends_with("]") and rest.cut_last('[') is (before, some(index)) {
    if quoted_start(index.trim()) is some(name) { keys.add(name) }
    rest = before
  }

  keys
}

// Each of these counts as =. Most other colons are those of URLs, ports and times.
const assignment_signs: List<Text> = [
  "=>",   // a => 1
  ": ",   // a: 1
  "\":",  // "a":1
  "':",   // 'a':1
]

fn with_equals_signs(line: Str) -> Text {
  // Spaces may come between a quoted name and its colon.
  parts = line.split(':').map(part => if ends_with_quote(part) { part.trim_end() } else { part })
  var text = parts.join(":")
  for sign in assignment_signs { text = text.replace(sign, "=") }
  text
}

// Finds `a=1;b=2` and `--a=1`, with any of the signs above.
fn assignments_in(line: Str) -> List<(Text, Text)> {
  uniform = with_equals_signs(line)
  pieces = uniform.split('=').list()
  var found = List<(Text, Text)>()
  for i in 1..pieces.size {
    keys = keys_at_end(pieces[i - 1])
    for value in values_at(pieces[i].trim(), ends_with_key: i + 1 < pieces.size) {
      for key in keys { found.push((key, value)) }
    }
  }

  found
}

// Punctuation may end a value or be part of it, so this returns both the shortest and the longest.
fn values_at(text: Str, ends_with_key: Bool) -> List<Text> {
  if quoted_start(text) is some(quoted) { return [quoted] }
  words = text.split_in(separators)
  next_key = if ends_with_key { words[words.size - 1] } else { "" }
  longest = text.trim_suffix(next_key).split_in(spaces)[0].trim_chars(separators)
  if longest.size > words[0].size { [words[0], longest] } else { [words[0]] }
}

// Only these are taken for a key before a colon with no space after it.
const labels: List<Text> = ["password", "passwort", "kennwort"]

// Finds `Passwort:1`.
fn labeled_in(line: Str) -> List<(Text, Text)> {
  var found = List<(Text, Text)>(), rest = line
  while rest.cut(':') is (before, some(after)) {
    if labels.any(label => before.last_bytes(label.size).equals_no_case_ascii(label)) {
      value = first_word(after)
      if not value.is_empty() { found.push((key_at_end(before), value)) }
    }

    rest = after
  }

  found
}

pub fn may_have_option(text: Str) -> Bool { text.has('-') and text.find_in(spaces) is not none }

// An option begins with a dash after a space, a tab or a quote. Returns the text from each such
// dash to the next. A quote may also be part of a value, so this tries both readings.
fn split_options(line: Str) -> List<Text> {
  spaced = " {line}".replace("\t-", " -")
  unquoted = spaced.replace("\"-", " -").replace("'-", " -")
  var options = copy spaced.split_text(" -")[1..]
  if unquoted != spaced { options.extend(unquoted.split_text(" -")[1..]) }
  options.map(option => copy option)
}

// A value is in quotes, which may be escaped, or else it's one word. It may also end at a quote
// that began before its option, as in `run('--a 1');`.
fn option_values_at(text: Str) -> List<Text> {
  value = quoted_start(text.trim_prefix("\\")) else first_word(text).trim_chars(quotes)
  if value.find_in(quotes) is some(end) { [value, value[..end]] } else { [value] }
}

const around_option = ascii_set("-\"',")

// Finds `--a 1`, `-a '1'`, `"--a 1"` and `["--a", "1"]`.
pub fn options_in(line: Str) -> List<(Text, Text)> {
  var found = List<(Text, Text)>()
  for option in split_options(line) {
    word = first_word(option)
    (name, rest) = (word.trim_chars(around_option), option[word.size..].trim())
    if name.has('=') or rest.is_empty() { continue }
    for value in option_values_at(rest) { found.push((name, value)) }
  }

  found
}

// Finds `<a>1</a>`.
fn elements_in(line: Str) -> List<(Text, Text)> {
  pieces = line.split_text("</")
  var found = List<(Text, Text)>()
  for i in 1..pieces.size {
    (name, some(_)) = pieces[i].cut('>') else continue
    (_, some(value)) = pieces[i - 1].cut_last('>') else continue
    found.push((name, value))
  }

  found
}

const after_tag_name = ascii_set(" \t\n>")

// Returns the elements that span a value's lines, by the number of the line on which each ends.
pub fn long_elements_in(value: Str) -> Map<Int, (Text, Text)> {
  var found = Map<Int, (Text, Text)>()
  if not value.contains("</") { return found }

  // A name has to be opened first, or a script's `</srv/token >log` would pass for a closing tag.
  var opened = Set<Text>(), number = 0
  for piece in value.split('>') {
    number += piece.count("\n")
    (content, some(tag)) = piece.cut_last('<') else continue
    name = tag[..tag.find_in(after_tag_name) else tag.size]
    key = name.strip_prefix("/") else {
      opened.add(name.lower_ascii())
      continue
    }

    if piece.has('\n') and opened.has(key.lower_ascii()) { found[number] = (key, content.trim()) }
  }

  found
}

// Returns the word after each ://, in which \/ counts as /. If a URL is a line of its own,
// configparser takes its scheme for the key, so a value may begin with the slashes.
fn urls_in(line: Str) -> List<Text> {
  unescaped = ":{line}".replace(`\/`, "/")
  pieces = unescaped.split_text("://")
  var urls = List<Text>()
  for i in 1..pieces.size {
    // After just a user's name, :// begins a password and not another URL.
    is_user = pieces[i].find_in(separators) is none and not pieces[i].has(':')
    url = pieces[i..].first_items(if is_user { 2 } else { 1 }).join("://")
    urls.push(first_word(url))
  }

  urls
}

// Returns what follows `user:`, or none if the URL's first colon is in its path or before a port.
fn after_user(url: Str) -> Str? {
  (user, some(rest)) = url.cut(':') else return none

  // Digits and a slash may also begin a password, so they're a port only if the @ is in a query.
  is_port = rest.cut('/') is (number, some(_))
    and number.parse_digits(10) is not none
    and (user.has('?') or rest.cut('@').0.has('?'))
  if user.has('/') or is_port { none } else { rest }
}

// A password with more parts between @ signs is found by its beginning.
const max_url_parts = 8

// Finds `scheme://user:1@host`.
fn url_passwords_in(line: Str) -> List<Text> {
  var found = List<Text>()
  for url in urls_in(line) {
    rest = after_user(url) else continue

    // An @ may also be in the password, or after the host, so any of them may end the password.
    parts = rest.split('@').list()
    for count in 1..min(parts.size, max_url_parts) {
      password = parts[..count].join("@")
      if not password.is_empty() { found.push(password) }
    }
  }

  found
}

pub fn names_mysql(text: Str) -> Bool { text.contains("mysql") or text.contains("mariadb") }

// Finds `mysql -p1`. For other programs, -p is seldom a password.
pub fn mysql_passwords_in(line: Str) -> List<Text> {
  var found = List<Text>(), rest = line, is_mysql = false
  loop {
    word = first_word(rest)
    if is_mysql and word.starts_with("-p") and word != "-p" {
      found.push(word[2..])
      if quoted_start(rest[2..]) is some(quoted) { found.push(quoted) }
    }

    if word.size == rest.size { return found }
    is_mysql = is_mysql or names_mysql(word)
    rest = rest[word.size + 1..]
  }
}
