import ./marked_names { is_marked }
import ./samples { marking }

test "the usual names are secret without being asked for" {
  expect is_marked(
    marking([]),
    "db",
    each("password", "DB_Passwort", "API-SCHLÜSSEL", "ftp_pw_2", "apikey"),
  )
  expect is_marked(marking([]), each("Secrets", "Passwörter"), "ftp")
  expect not is_marked(marking([]), "ftp", each("passive_mode", "keyboard", "user"))
}

// These two spell the words out, so that taking one from words.stet fails a test.
test "each built-in word marks a key or a section, anywhere in its name and in any case" {
  word = each(
    "password",
    "passwort",
    "passwörter",
    "passwoerter",
    "passwd",
    "passphrase",
    "kennwort",
    "kennwörter",
    "kennwoerter",
    "secret",
    "geheim",
    "token",
    "credential",
    "zugangsdaten",
    "schlüssel",
    "schluessel",
  )
  for name in [copy word, "db{word}_alt", unicode.upper("db_{word}_alt")] {
    expect is_marked(marking([]), "db", name) and is_marked(marking([]), name, "ftp")
  }
}

test "each built-in ending marks a key, even a numbered one, but only at the end of a word" {
  ending = each("pass", "pw", "pwd", "key", "keys", "salt")
  for key in [copy ending, "db{ending}", "DB_{ending.upper_ascii()}", "{ending}_0123456789-."] {
    expect is_marked(marking([]), "db", key)
  }

  expect not is_marked(marking([]), "db", "{ending}_size")
    and not is_marked(marking([]), ending, "size")
}

test "a key that only describes a secret, or only begins like one, isn't marked" {
  expect not is_marked(
    marking([]),
    "db",
    "key_{each("size", "length", "type", "file", "path", "dir")}",
  )
  expect not is_marked(marking([]), "db", each("PASSIVE", "Keyboard", "passé", "bypass_cache"))
  expect is_marked(marking([]), "db", each("bypass_key", "passOLD", "PWOld", "pass_profile"))
}

// What people do to a name, which NAME stands for.
table Variation | text: Str {
  prefixed      | "db_NAME"
  suffixed      | "NAME_old"
  dashed        | "NAME-ftp"
  dotted        | "NAME.2"
  camel_case    | "NAMENeu"
  listed        | "NAME[]"
  indexed       | "NAME[live]"
  as_index      | "db[NAME]"
  remark        | "NAME (alt)"
}

test "a marked name stays marked, however it's varied and typed" (variations: List<Variation>) {
  var name = copy each("pass", "dbpw", "Pwd", "apiKey", "keys", "salt", "Paßwort", "Schlüssel")
  for variation in variations { name = variation.text.replace("NAME", name) }
  expect is_marked(marking([]), "db", name) and is_marked(marking([]), "db", unicode.nfd(name))
}
