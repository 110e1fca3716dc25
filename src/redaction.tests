import codec
import unicode
import ./patterns { Pattern }
import ./samples { marking, parsed }

test "a marked setting is left out even if it's empty, and its section stays" {
  customers = [Customer.parse("anna", "[db]\npassword=\n[web]\npin=1\nroot=")]
  expect redact(customers, marking(["pin"]))[0].settings == parsed("[db]\n[web]\nroot=")
}

test "a copy of anyone's secret is withheld" {
  anna = Customer.parse("anna", "[db]\nurl=db://bert:sesam1@host\nnote=sesam1\nhint=sesam")
  bert = Customer.parse("bert", "[db]\npassword=sesam1")
  redacted = redact([anna, bert])
  expect redacted[0].settings == parsed("[db]\nhint=sesam")
  expect redacted[0].withheld_keys()
    == [Place { section: "db", key: "url" }, Place { section: "db", key: "note" }]
}

test "a short value, a switch or the account name doesn't hide other settings" {
  value = each(
    "",
    "3600",
    "86400",
    "mueller",
    "Enabled",
    "disabled",
    "required",
    "optional",
    "default",
    "aktiviert",
    "deaktiviert",
  )
  customers = [Customer.parse("mueller", "[db]\ntoken={value}\nother={value}")]
  expect redact(customers)[0].settings == parsed("[db]\nother={value}")
}

test "a password that's the account name in another case doesn't hide the account's values" {
  customers = [Customer.parse("mueller", "[db]\npassword=Mueller\nroot=/srv/mueller")]
  expect redact(customers)[0].settings == parsed("[db]\nroot=/srv/mueller")
}

test "the quote after an option doesn't make the account name a secret" {
  customers = [Customer.parse("mueller", "[db]\nx='--password mueller'\nroot='/srv/mueller'")]
  expect redact(customers)[0].settings == parsed("[db]\nroot='/srv/mueller'")
}

test "a value with a marked setting inside it is withheld, however short that is" {
  value = each(
    "u\n  password=x",
    "u\n\n\tKennwort : x\n  host=db",
    "u\n  pin=",
    "u\n  [Zugangsdaten]\n  ftp=x",
    "u\n  [web]\n  pin=1",
    "u ; password=x",
    "host=db;pwd=x",
  )
  redacted = redact([Customer.parse("anna", "[db]\nuser={value}")], marking(["db:pin"]))
  expect redacted[0].settings == parsed("[db]")
  expect redacted[0].withheld_keys() == [Place { section: "db", key: "user" }]
}

test "a secret inside a value is searched for elsewhere" {
  value = each("u\n  password=Xy9921abc", "host=db;password=Xy9921abc;port=1")
  customers = [Customer.parse("anna", "[db]\nuser={value}\nurl=db://u:Xy9921abc@db\nhost=db")]
  expect redact(customers)[0].settings == parsed("[db]\nhost=db")
}

test "a header marks the settings below it even if it's indented" {
  customers = [Customer.parse("anna", "[db]\nuser=u\n  [support]\npin=1\n[web]\npin=2")]
  expect Pattern("support:pin").marks_anything(customers)
    and Pattern("db:pin").marks_anything(customers)
  expect redact(customers, marking(["support:pin"]))[0].settings
    == parsed("[db]\nuser=u\n  [support]\n[web]\npin=2")
}

test "a value with only harmless settings inside it stays" {
  customers = [Customer.parse("anna", "[php]\nflags=a=1;b=2\n  memory_limit=128M")]
  expect redact(customers)[0].settings == customers[0].settings
}

// How a password, which SECRET stands for, may be written inside a value.
table Nesting | text: Str {
  url         | "mysql://u:SECRET@db/shop"
  no_user     | "redis://:[REDACTED]@b"
  second_url  | "https://a.example,ftp://u:SECRET@db"
  option      | "dump --password SECRET shop"
  quoted      | "dump -pwd 'SECRET'"
  assigned    | "dump --password=SECRET"
  in_list     | "Server=db;Pwd=SECRET;Port=1"
  in_query    | "https://db/?token=SECRET&port=1"
  json        | `{"pwd":"SECRET"}`
  python      | `{'pwd':'SECRET'}`
  php         | "['password' => 'SECRET']"
  xml         | "<db><password type='plain'>SECRET</password></db>"
  mysql       | "/usr/bin/mysqldump -u root -pSECRET shop"
  mariadb     | "nice mariadb\t-P3306\t-p'SECRET'"
  english     | "password:SECRET"
  german      | "Größe 5, FTP-PASSWORT:SECRET bis Mai"
  second_word | "Passwort:alt,Kennwort:SECRET"
}

const punctuation = `!#$%&()*+,-./:;?@[]^_{|}~`

test "a password inside a value is left out with its copies, whatever it contains" (
  marks: [u8?; 2],
  is_indented: Bool,
) {
  inner = marks.filter_map(mark => mark.map(n => "{Char(punctuation[n % punctuation.size])}"))
  secret = "So{inner.join("m")}mer20"
  value =
    (if is_indented { "u\n  " } else { "" }) + each(Nesting.all).text.replace("SECRET", secret)
  customers = [Customer.parse("anna", "[db]\nhost=db\nx={value}\nnote={secret}")]
  expect redact(customers)[0].settings == parsed("[db]\nhost=db")
}

test "a URL's password is found although there's an @ in it and another after the host" {
  customers = [Customer.parse("anna", "[db]\nx=redis://:[REDACTED]@b\nnote=So@mer20")]
  expect redact(customers)[0].settings == parsed("[db]")
}

test "a URL, a command or a tag with no password stays" {
  value = each(
    "https://db:8443/?mail=info@a.example",
    `https:\/\/db:8443\/a?mail=info@a.example`,
    "https://db?at=10:30/info@a.example",
    "https://db:8443/a info@a.example",
    `https:\/\/db\/a:b@c`,
    `{"host" :"db"}`,
    "https://db/a:b@c",
    "ssh://git@db:22",
    "https://a.example,ssh://git@db",
    "ftp://u:@db",
    "dump --user u --ask-pass --quick",
    `["--ask-pass", "--key_file", "/etc/a"]`,
    "dump\t--ask-pass\t--quick shop",
    "$cfg['host'] = $env['password'];",
    "<db>\n  <host>\n  db\n  </host>\n  </db>",
    "date >/dev/null\n  mysql </srv/token.sql >/dev/null",
    "Jockey <jockey@a.example>",
    "mysql -P3306 --port 3306 -p shop",
    "ssh -p2222 backup mysqldump",
    "mysqldump shop\n  ssh -p2222 backup",
    "mkdir -pmysql",
    "jockey:www-data",
    "token:abc pass:abc",
    "Ihr Passwort:",
  )
  customers = [Customer.parse("anna", "[db]\nx={value}")]
  expect redact(customers)[0].settings == customers[0].settings
}

type Disguise = upper_case | lower_case | in_form | base64 | base64_url | other_account

// It's in bert's file, and the secret is anna's.
fn disguised(text: Str, disguise: Disguise) -> Text {
  match disguise {
    :upper_case => unicode.upper(text)
    :lower_case => unicode.lower(text)
    :in_form => text.percent_encode().replace("%20", "+")
    :base64 => "Basic {codec.base64(text)}"
    :base64_url => "https://db/?p={codec.base64_url(text)}&a=1"
    :other_account => text.replace("anna", "bert")
  }
}

const syllables: List<Text> = ["anna", "Som", "mer", "Grüß", " 20", "+", "?", "~", ">"]

test "a copy that anyone could read is withheld" (drawn: List<u8>, before: u8, after: u8) {
  secret = "Xyz{drawn.map(n => copy syllables[n % syllables.size]).join("")}789"
  copied = disguised("u".repeat(before % 4) + secret + "!".repeat(after % 4), each(Disguise.all))
  anna = Customer.parse("anna", "[db]\npassword={secret}")
  bert = Customer.parse("bert", "[db]\nnote={copied}\nhost=database.example")
  expect redact([anna, bert])[1].settings == parsed("[db]\nhost=database.example")
}

type Scope = defaults | database | web
type Link = password | base | master | other

// A setting whose value refers to other keys.
data Referrer { scope: Scope, key: Link, targets: [Link?; 2] }

table header_of(scope: Scope) -> Str {
  :defaults => "DEFAULT"
  :database => "db"
  :web      => "web"
}

// Returns the settings that could be read while a key is expanded in a section.
fn read_for(key: Link, scope: Scope, file: [Referrer], depth: Int) -> List<Referrer> {
  if depth == 0 { return [] }
  found = file.filter(line => line.key == key and (line.scope == scope or line.scope is :defaults))
  targets = found.flat_map(line => line.targets.filter_map(target => target))
  found + targets.flat_map(target => read_for(target, scope, file, depth - 1))
}

test "exactly the settings that a password could be made of are left out, with their copies" (
  drawn: List<Referrer>,
) {
  file = Map.of(drawn, line => ((line.scope, line.key), line)).values()
  var settings: Config = Map(), notes: Section = Map()
  for i, line in file {
    names = line.targets.filter_map(target => target.map(link => link.name.upper_ascii()))
    references = names.map(name => "%({name})s").join("")
    settings.get_or_insert(header_of(line.scope), Map())[line.key.name] =
      "Sommer{i}!\n<{i}>{references}"
    notes["note{i}"] = "Sommer{i}!"
  }

  redacted = redact(samples.customers_with([settings, Map.of_pairs([(copy "s", notes)])]))
  parts = Scope.all.flat_map(scope => read_for(:password, scope, file, Link.all.size))
  for i, line in file {
    expect redacted[0].settings[header_of(line.scope)].has(line.key.name) != parts.has(line)
    expect redacted[1].settings["s"].has("note{i}") != parts.has(line)
  }
}

test "a password inside a value marks just the key that it refers to" {
  value = each("db://u:%(base)s@%(host)s", "pwd=%(base)s;h=%(host)s", "%(host)s\n  pin=%(base)s")
  customers = [Customer.parse("anna", "[db]\nx={value}\nbase=1\nhost=db")]
  expect redact(customers, marking(["pin"]))[0].settings == parsed("[db]\nhost=db")
}

test "mysql's password is found after a key that names it, in a header, and with a space in it" {
  secret = each(
    "mysqldump=-u root -pSommer20\nnote=Sommer20",
    "note=Sommer20\n[mysql -pSommer20]",
    "x=mysql -p'So mer20'\nnote=So mer20",
    "x=mysql -p%(base)s\nbase=1",
  )
  expect redact([Customer.parse("anna", "[db]\n{secret}")])[0].settings == parsed("[db]")
}

fn redacted_settings(text: Str, patterns: Patterns) -> Config {
  redact([Customer.parse("anna", text)], patterns)[0].settings
}

test "a harmless setting and its copies stay, wherever it's written, unless --secret marks it" {
  setting = each(
    "cache_key=domain",
    "x=a=1;cache_key=domain",
    "x=run --cache_key domain",
    "x=<cache_key>domain</cache_key>",
    "x=<cache_key>\n  domain\n  </cache_key>",
    "x='--cache_key\tdomain'",
    "x=$cfg['cache_key'] = 'domain';",
    "x=u\n  $cfg['cache_key'] = 'domain';",
    "x=u\n  cache_key:domain",
    "x=u\n  SET cache_key=domain",
    "x=u\n  'cache_key': 'domain'",
    "x=Passwort:domain",
  )
  text = "[db]\n{setting}\n[domain]\nssl=on"
  harmless: List<Text> = ["d?:Cache_Key", "passwort"]
  expect redacted_settings(text, Patterns(harmless: harmless)) == parsed(text)
  expect redacted_settings(text, Patterns(secret: harmless, harmless: harmless)) == parsed("[db]")
}

test "a harmless key doesn't expose another secret" {
  setting = each(
    "password=mysql://u:Sommer20@db",
    "x=mysql://u:Sommer20@db",
    "x=mysql -pSommer20",
    "x=db_password:Sommer20",
    "x=u\n  token password=Sommer20",
    "password=token=Sommer20",
    "password=Sommer20\ntoken=Sommer20",
    "password=Sommer20\ntoken=%(password)s",
  )
  text = "[db]\n{setting}\nnote=Sommer20\n[secrets]\npassword=1"
  expect redacted_settings(text, Patterns(harmless: ["password"])) == parsed("[db]")
}
