import ./samples { SampleLine, SectionName, config_of, customers_with, marking }

test "the usual names are secret without being asked for" {
  expect is_marked(
    marking([]),
    "db",
    each("password", "DB_Passwort", "API-SCHLÜSSEL", "ftp_pw_2", "apikey"),
  )
  expect is_marked(marking([]), each("Secrets", "Passwörter"), "ftp")
  expect not is_marked(marking([]), "ftp", each("passive_mode", "keyboard", "user"))
}

// These two spell the words out, so that taking one from secrets.stet fails a test.
test "each built-in word marks a key or a section, anywhere in its name and in any case" {
  word = each(
    "password",
    "passwort",
    "passwörter",
    "passwoerter",
    "passwd",
    "passphrase",
    "kennwort",
    "kennwörter",
    "kennwoerter",
    "secret",
    "geheim",
    "token",
    "credential",
    "zugangsdaten",
    "schlüssel",
    "schluessel",
  )
  for name in [copy word, "db{word}_alt", unicode.upper("db_{word}_alt")] {
    expect is_marked(marking([]), "db", name) and is_marked(marking([]), name, "ftp")
  }
}

test "each built-in ending marks a key, even a numbered one, but only at the end of a word" {
  ending = each("pass", "pw", "pwd", "key", "keys", "salt")
  for key in [copy ending, "db{ending}", "DB_{ending.upper_ascii()}", "{ending}_0123456789-."] {
    expect is_marked(marking([]), "db", key)
  }

  expect not is_marked(marking([]), "db", "{ending}_size")
    and not is_marked(marking([]), ending, "size")
}

test "a key that only describes a secret, or only begins like one, isn't marked" {
  expect not is_marked(
    marking([]),
    "db",
    "key_{each("size", "length", "type", "file", "path", "dir")}",
  )
  expect not is_marked(marking([]), "db", each("PASSIVE", "Keyboard", "passé", "bypass_cache"))
  expect is_marked(marking([]), "db", each("bypass_key", "passOLD", "PWOld", "pass_profile"))
}

test "a pattern marks a key anywhere, or in one section and in DEFAULT" {
  expect is_marked(marking(["iban"]), "billing", "IBAN")
  expect is_marked(marking(["bill*:i?an"]), each("Billing", "DEFAULT"), "iban")
  expect is_marked(marking(["site:shop:pin"]), "site:shop", "pin")
  expect not is_marked(marking(["billing:iban"]), "mail", "iban")
  expect not is_marked(marking(["iban"]), "billing", "iban_checked")
}

test "a misspelled pattern marks nothing" {
  customers = [Customer.parse("anna", "[billing]\niban=1")]
  expect marks_anything("iban", customers) and not marks_anything("ibna", customers)
}

test "a pattern is accepted exactly if a file has its section, and there's a key to mark" (
  files: List<List<SampleLine>>,
  section: SectionName,
  key: samples.KeyName?,
) {
  customers = customers_with(files.map(lines => config_of(lines)))
  lines = files.flat_map(file => copy file)
  has_section = section is :defaults or lines.any(line => line.section == section)
  has_key = lines.any(line => {
    (line.section == section or line.section is :defaults or section is :defaults)
      and line.setting is some((name, _))
      and (key?.text else name.text).equals_no_case_ascii(name.text)
  })

  key_pattern = key?.text else "*"
  expect marks_anything("{section.text}:{key_pattern}", customers) == (has_section and has_key)
  expect not marks_anything("{section.text}x:{key_pattern}", customers)
  expect not marks_anything("{section.text}:{key_pattern}x", customers)
}

// What people do to a name, which NAME stands for.
table Variation | text: Str {
  prefixed      | "db_NAME"
  suffixed      | "NAME_old"
  dashed        | "NAME-ftp"
  dotted        | "NAME.2"
  camel_case    | "NAMENeu"
  listed        | "NAME[]"
  indexed       | "NAME[live]"
  as_index      | "db[NAME]"
  remark        | "NAME (alt)"
}

test "a marked name stays marked, however it's varied and typed" (variations: List<Variation>) {
  var name = copy each("pass", "dbpw", "Pwd", "apiKey", "keys", "salt", "Paßwort", "Schlüssel")
  for variation in variations { name = variation.text.replace("NAME", name) }
  expect is_marked(marking([]), "db", name) and is_marked(marking([]), "db", unicode.nfd(name))
}

test "a pattern marks a name however its umlauts are typed" {
  (first, second) = ("Tür", unicode.nfd("Tür"))
  expect is_marked(marking(["{first}:{first}"]), second, second)
    and is_marked(marking([second]), "s", first)
}

test "a pattern marks its key wherever inheritance ties it to the section that's named" (
  named: SectionName,
  actual: SectionName,
  key: samples.KeyName,
) {
  section = each(copy named.text, unicode.lower(named.text), unicode.upper(named.text))
  is_tied = named == actual or named is :defaults or actual is :defaults
  expect matches("{section}:{key.text}", actual.text, key.text) == is_tied
  expect not matches("{section}:{key.text}", actual.text, "other")
}

test "a harmless pattern reaches just its own key and section, and never overrules --secret" (
  named: SectionName,
  actual: SectionName,
) {
  harmless: List<Text> = ["{unicode.upper(named.text)}:Cache_Key"]
  expect is_marked(Patterns { harmless }, actual.text, "cache_key") == (named != actual)
  expect is_marked(Patterns { harmless }, actual.text, each("cache_key_2", "my_cache_key"))
  expect is_marked(Patterns { harmless, secret: harmless }, named.text, "cache_key")
}
