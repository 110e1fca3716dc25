// The built-in words that mark a name as a secret's, and the values that are too common to search
// for.
import unicode

// A section or a key is secret if its name contains one of these.
const secret_words: List<Text> = [
  "password", "passwort", "passwd", "passphrase", "kennwort", "passwört", "passwoert", "kennwört",
  "kennwoert", "secret", "geheim", "token", "credential", "zugangsdaten", "schlüssel", "schluessel",
]

// These also begin harmless words, such as "passive" and "keyboard", so they have to end one of a
// key's words.
const secret_endings: List<Text> = ["pass", "pw", "pwd", "key", "keys", "salt"]

// A key such as `key_size` only describes a secret.
const describing_endings: List<Text> = ["_size", "_length", "_type", "_file", "_path", "_dir"]

// A word ends before anything but a letter, and before the capital in `passOld` or `PWOld`.
fn ends_word(name: [u8], at: Size) -> Bool {
  match name[at..] {
    ['A'..='Z', 'a'..='z', ..] => true
    ['A'..='Z', ..] => name[..at].last() is some('a'..='z')
    ['a'..='z' | 0x80..=0xff, ..] => false
    else => true
  }
}

pub fn has_secret_ending(key: Str) -> Bool {
  // A switch such as `bypass_cache` is just what a forgotten fix looks like.
  name = key.trim_prefix("bypass_").bytes
  lower = name.lower_ascii()
  if describing_endings.any(ending => lower.ends_with(ending)) { return false }
  for at in 0..=name.size {
    if ends_word(name, at) and secret_endings.any(ending => lower[..at].ends_with(ending)) {
      return true
    }
  }

  false
}

pub fn has_secret_word(name: Str) -> Bool {
  folded = unicode.name_key(name)
  secret_words.any(word => folded.contains(word))
}

// Whether the name has a built-in word of which `part` is only a part.
pub fn has_word_around(name: Str, part: Str) -> Bool {
  (folded, piece) = (unicode.name_key(name), unicode.name_key(part))
  (secret_words + secret_endings).any(
    word => word != piece and word.contains(piece) and folded.contains(word)
  )
}

// A shorter secret would turn up in other values by chance.
pub const min_searched_bytes = 6

// These are the values of switches such as `password_login`, so they aren't searched for.
const switch_words: List<Text> = [
  "enabled", "disabled", "required", "optional", "default", "aktiviert", "deaktiviert",
]

pub fn is_distinctive(secret: Str, account: Str) -> Bool {
  claim result or secret.size < 6 or secret == account or switch_words.has(secret.lower_ascii())

  secret.size >= min_searched_bytes
    and secret != account
    and not switch_words.has(secret.lower_ascii())
}
