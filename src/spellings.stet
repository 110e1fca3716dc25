// A secret's value isn't always the text that gets copied. configparser keeps quotes, comments and
// indented lines as part of it, and a copy may be escaped.
import codec
import ./apparent { quoted_start }

const quotes = ascii_set("\"' \t")

// Each of these may begin a comment. It may also be part of the secret, so both are tried.
const comment_starts: List<Text> = [";", "#", " ;", " #", "\t", " //", " ("]

// Reads `%21` as in a URL, `%%` as configparser's interpolation does, and drops backslashes.
pub fn unescaped(text: Str) -> Text {
  var plain = List<u8>(), at = 0
  while at < text.size {
    rest = text.bytes[at..]
    if rest[0] == '%' and codec.from_hex(rest[1..].first_items(2)) is some([byte]) {
      plain.push(byte)
      at += 3
    } else {
      if rest[0] != '\\' { plain.push(rest[0]) }
      at += if rest.starts_with("%%") { 2 } else { 1 }
    }
  }

  // An older URL has its umlauts in Latin-1.
  if plain.utf8() is some(valid) { valid } else { plain.map(byte => "{Char(byte)}").join("") }
}

// Returns the value, and each part of it that may be the secret itself.
pub fn of(value: Str) -> List<Text> {
  claim result.has(value)

  var parts = List<Str>()
  for line in value.lines() {
    for start in comment_starts { parts.push(line.cut_text(start).0) }
    parts.extend(line.cut_text(" ;").0.cut_text(" #").0.split(',').list())
    if quoted_start(line) is some(quoted) { parts.push(quoted) }
  }

  var found = Set<Text>()
  for part in parts {
    found.add(part.trim_chars(quotes))
    found.add(unescaped(part.trim_chars(quotes)))
  }

  found.add(value)
  found.keys()
}
