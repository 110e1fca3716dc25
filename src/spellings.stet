// A secret's value isn't always the text that gets copied. configparser keeps quotes, comments and
// indented lines as part of it, and a copy may be escaped.
import codec
import unicode
import ./scanning { quoted_start }

const quotes = ascii_set("\"' \t")

// Each of these may begin a comment. It may also be part of the secret, so both are tried.
const comment_starts: List<Text> = [";", "#", " ;", " #", "\t", " //", " ("]

// Reads `%21` as in a URL, `%%` as configparser's interpolation does, and drops backslashes.
pub fn unescaped(text: Str) -> Text {
  var plain = List<u8>(), at = 0
  while at < text.size {
    rest = text.bytes[at..]
    if rest[0] == '%' and codec.from_hex(rest[1..].first_items(2)) is some([byte]) {
      plain.push(byte)
      at += 3
    } else {
      if rest[0] != '\\' { plain.push(rest[0]) }
      at += if rest.starts_with("%%") { 2 } else { 1 }
    }
  }

  // An older URL has its umlauts in Latin-1.
  if plain.utf8() is some(valid) { valid } else { plain.map(byte => "{Char(byte)}").join("") }
}

const outside_base64 =
  ascii_set_where(c => c is not 'a'..='z' | 'A'..='Z' | '0'..='9' | '+' | '/' | '-' | '_')

// Base64 may follow other letters, so each word is decoded from each of its first four.
fn from_base64_within(text: Str) -> List<Text> {
  var found = List<Text>()
  for word in text.split_in(outside_base64) {
    for start in 0..min(word.size, 4) {
      digits = word.bytes[start..]
      whole = if digits.size % 4 == 1 { digits[..digits.size - 1] } else { digits }
      if codec.from_base64(whole) is some(decoded) { found.push(decoded.utf8_lossy()) }
    }
  }

  found
}

// Returns what someone could make of a text that may be a copy.
pub fn readings_of(text: Str) -> List<Text> {
  [unescaped(text), unescaped(text.replace("+", " "))] + from_base64_within(text)
}

// Two texts that differ only in case, or in whose account name they have, share one of these.
pub fn likenesses_of(text: Str, account: Str) -> List<Text> {
  folded = unicode.fold_full(text)
  [folded, folded.replace(unicode.fold_full(account), `{account}`)]
}

// Returns the value, and each part of it that may be the secret itself.
pub fn of(value: Str) -> List<Text> {
  claim result.has(value)

  var parts = List<Str>()
  for line in value.lines() {
    for start in comment_starts { parts.push(line.cut_text(start).0) }
    parts.extend(line.cut_text(" ;").0.cut_text(" #").0.split(',').list())
    if quoted_start(line) is some(quoted) { parts.push(quoted) }
  }

  var found = Set<Text>()
  for part in parts {
    found.add(part.trim_chars(quotes))
    found.add(unescaped(part.trim_chars(quotes)))
  }

  found.add(value)
  found.keys()
}
