import ./samples { parsed }

test "the usual names are secret without being asked for" {
  expect is_marked([], "db", each("password", "DB_Passwort", "API-SCHLÜSSEL", "ftp_pw_2", "apikey"))
  expect is_marked([], each("Secrets", "Passwörter"), "ftp")
  expect not is_marked([], "ftp", each("passive_mode", "keyboard", "user"))
}

// These two spell the words out, so that taking one from secrets.stet fails a test.
test "each built-in word marks a key or a section, anywhere in its name and in any case" {
  word = each(
    "password",
    "passwort",
    "passwörter",
    "passwoerter",
    "passwd",
    "passphrase",
    "kennwort",
    "kennwörter",
    "kennwoerter",
    "secret",
    "geheim",
    "token",
    "credential",
    "zugangsdaten",
    "schlüssel",
    "schluessel",
  )
  for name in [copy word, "db{word}_alt", unicode.upper("db_{word}_alt")] {
    expect is_marked([], "db", name) and is_marked([], name, "ftp")
  }
}

test "each built-in ending marks a key, even a numbered one, but only at its end" {
  ending = each("pass", "pw", "pwd", "key", "salt")
  for key in [copy ending, "db{ending}", "DB_{ending.upper_ascii()}", "{ending}_0123456789-."] {
    expect is_marked([], "db", key)
  }

  expect not is_marked([], "db", "{ending}_size") and not is_marked([], ending, "size")
}

test "a pattern marks a key anywhere, or in one section and in DEFAULT" {
  expect is_marked(["iban"], "billing", "IBAN")
  expect is_marked(["bill*:i?an"], each("Billing", "DEFAULT"), "iban")
  expect is_marked(["site:shop:pin"], "site:shop", "pin")
  expect not is_marked(["billing:iban"], "mail", "iban")
  expect not is_marked(["iban"], "billing", "iban_checked")
}

test "a misspelled pattern marks nothing" {
  customers = [Customer.parse("anna", "[billing]\niban=1")]
  expect marks_anything("iban", customers) and not marks_anything("ibna", customers)
}

test "a marked setting is left out even if it's empty, and its section stays" {
  customers = [Customer.parse("anna", "[db]\npassword=\n[web]\npin=1\nroot=")]
  expect redact(customers, ["pin"])[0].settings == parsed("[db]\n[web]\nroot=")
}

test "a copy of anyone's secret is withheld" {
  anna = Customer.parse("anna", "[db]\nurl=db://bert:sesam1@host\nnote=sesam1\nhint=sesam")
  bert = Customer.parse("bert", "[db]\npassword=sesam1")
  redacted = redact([anna, bert], [])
  expect redacted[0].settings == parsed("[db]\nhint=sesam")
  expect redacted[0].withheld.keys() == [("db", "url"), ("db", "note")]
}

test "a short value, a switch or the account name doesn't hide other settings" {
  value = each("", "3600", "Enabled", "mueller")
  customers = [Customer.parse("mueller", "[db]\ntoken={value}\nother={value}")]
  expect redact(customers, [])[0].settings == parsed("[db]\nother={value}")
}

test "a value with a marked setting inside it is withheld, however short that is" {
  value = each(
    "u\n  password=x",
    "u\n\n\tKennwort : x\n  host=db",
    "u\n  pin=",
    "u\n  [Zugangsdaten]\n  ftp=x",
    "u\n  [web]\n  pin=1",
    "u ; password=x",
    "host=db;pwd=x",
  )
  redacted = redact([Customer.parse("anna", "[db]\nuser={value}")], ["db:pin"])
  expect redacted[0].settings == parsed("[db]") and redacted[0].withheld.keys() == [("db", "user")]
}

test "a secret inside a value is searched for elsewhere" {
  value = each("u\n  password=Xy9921abc", "host=db;password=Xy9921abc;port=1")
  customers = [Customer.parse("anna", "[db]\nuser={value}\nurl=db://u:Xy9921abc@db\nhost=db")]
  expect redact(customers, [])[0].settings == parsed("[db]\nhost=db")
}

test "a header marks the settings below it even if it's indented" {
  customers = [Customer.parse("anna", "[db]\nuser=u\n  [support]\npin=1\n[web]\npin=2")]
  expect marks_anything("support:pin", customers) and marks_anything("db:pin", customers)
  expect redact(customers, ["support:pin"])[0].settings
    == parsed("[db]\nuser=u\n  [support]\n[web]\npin=2")
}

test "a value with only harmless settings inside it stays" {
  customers = [Customer.parse("anna", "[php]\nflags=a=1;b=2\n  memory_limit=128M")]
  expect redact(customers, [])[0].settings == customers[0].settings
}
