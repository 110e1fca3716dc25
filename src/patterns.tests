import ./marked_names { is_marked }
import ./samples { SampleLine, SectionName, config_of, customers_with, marking }

test "a pattern marks a key anywhere, or in one section and in DEFAULT" {
  expect is_marked(marking(["iban"]), "billing", "IBAN")
  expect is_marked(marking(["bill*:i?an"]), each("Billing", "DEFAULT"), "iban")
  expect is_marked(marking(["site:shop:pin"]), "site:shop", "pin")
  expect not is_marked(marking(["billing:iban"]), "mail", "iban")
  expect not is_marked(marking(["iban"]), "billing", "iban_checked")
}

test "a pattern marks a name however its umlauts are typed" {
  (first, second) = ("Tür", unicode.nfd("Tür"))
  expect is_marked(marking(["{first}:{first}"]), second, second)
    and is_marked(marking([second]), "s", first)
}

test "a pattern marks its key wherever inheritance ties it to the section that's named" (
  named: SectionName,
  actual: SectionName,
  key: samples.KeyName,
) {
  section = each(copy named.text, unicode.lower(named.text), unicode.upper(named.text))
  is_tied = named == actual or named is :defaults or actual is :defaults
  expect Pattern("{section}:{key.text}").marks(actual.text, key.text) == is_tied
  expect not Pattern("{section}:{key.text}").marks(actual.text, "other")
}

test "a misspelled pattern marks nothing" {
  customers = [Customer.parse("anna", "[billing]\niban=1")]
  expect Pattern("iban").marks_anything(customers) and not Pattern("ibna").marks_anything(customers)
}

test "a pattern is accepted exactly if a file has its section, and there's a key to mark" (
  files: List<List<SampleLine>>,
  section: SectionName,
  key: samples.KeyName?,
) {
  customers = customers_with(files.map(lines => config_of(lines)))
  lines = files.flat_map(file => copy file)
  has_section = section is :defaults or lines.any(line => line.section == section)
  has_key = lines.any(line => {
    (line.section == section or line.section is :defaults or section is :defaults)
      and line.setting is some((name, _))
      and (key?.text else name.text).equals_no_case_ascii(name.text)
  })

  key_pattern = key?.text else "*"
  expect Pattern("{section.text}:{key_pattern}").marks_anything(customers)
    == (has_section and has_key)
  expect not Pattern("{section.text}x:{key_pattern}").marks_anything(customers)
  expect not Pattern("{section.text}:{key_pattern}x").marks_anything(customers)
}

test "a harmless pattern reaches just its own key and section, and never overrules --secret" (
  named: SectionName,
  actual: SectionName,
) {
  harmless: List<Text> = ["{unicode.upper(named.text)}:Cache_Key"]
  expect is_marked(Patterns(harmless: harmless), actual.text, "cache_key") == (named != actual)
  expect is_marked(Patterns(harmless: harmless), actual.text, each("cache_key_2", "my_cache_key"))
  expect is_marked(Patterns(secret: harmless, harmless: harmless), named.text, "cache_key")
}
