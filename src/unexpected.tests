import ./factoring { Factoring }
import ./samples { KeyName, SectionName, Value, config_of, fleet, marking }

// Returns the report's entries, each on one line.
fn entries(options: [Text], customers: [Customer], patterns: Patterns = Patterns {}) -> List<Text> {
  outcomes = find(expectation.parse_all(options), customers, patterns)
  part = factoring.factor(customers, patterns, outcomes: outcomes).report.split_text("\n\n")[2]
  part.replace("\n    ", ": ").lines()[1..].map(line => copy line.trim())
}

fn named(files: [(Str, Str)]) -> List<Customer> {
  files.map(((account, text)) => Customer.parse(account, text.replace("ACCOUNT", account)))
}

test "entries go by option, then fewest customers, then their second line" {
  customers = fleet([(2, "[s] a=1 z=1"), (1, "[s] a= z=1"), (1, "[s] z=1"), (1, "[s] a=2 z=1")])
  expect entries(["s:z=", "s:a=0"], customers.reversed()) == [
    `c0, c1, c2, c3, c4: [s] z is "1", but should be empty`,
    `c4: [s] a is "2", but should be "0"`,
    `c3: [s] a is absent, but should be "0"`,
    `c2: [s] a is empty, but should be "0"`,
    `c0, c1: [s] a is "1", but should be "0"`,
  ]
}

test "names are shown as in the option, and values with the blanks that customers agree on" {
  file = "[vhost ACCOUNT]\nroot = /www/\{ACCOUNT}"
  customers = named([("www", file), ("anna", file), ("Zoe", file)])
  expect entries([`vhost {account}:root="{account}"`, "vhost anna:root=/anna"], customers) == [
    `Zoe, anna, www: [vhost {account}] root is "/www/{{{account}}}", but should be "\"{account}\""`,
    `anna: [vhost anna] root is "/www/{{{account}}}", but should be "/anna"`,
    `Zoe, www: [vhost anna] root is absent, but should be "/anna"`,
  ]
}

test "those whose values contain a secret are named together" {
  customers = fleet([
    (1, "[db] url=db://u:Winter2021@db"),
    (1, "[db] url=x \tpassword=Sommer2020"),
    (1, "[db] url=/Sommer2020"),
    (1, "[db] url=other"),
    (1, "[db] url=none"),
  ])
  expect entries(["db:url=none"], customers) == [
    `c3: [db] url is "other", but should be "none"`,
    `c0, c1, c2: [db] url holds a secret, but should be "none"`,
  ]
}

const hidden = "--expect number 1 isn't met, and involves a secret"

// Each is an expectation, and a file that meets it with a secret.
const secret_expectations: List<(Text, Text)> = [
  ("db:password=1", "[db]\npassword=1"),
  ("db:pin=1", "[db]\npin=1"),
  ("Zugangsdaten:k=1", "[Zugangsdaten]\nk=1"),
  ("db:k=db://u:1@db", "[db]\nk=db://u:1@db"),
  ("db://u:1@db:k=1", "[db://u:1@db]\nk=1"),
  ("db:k=Sommer2020", "[db]\nk=Sommer2020\ntoken=Sommer2020"),
  ("db:Sommer2020=1", "[db]\nSommer2020=1\ntoken=Sommer2020"),
  ("Sommer2020:k=1", "[Sommer2020]\nk=1\ntoken=Sommer2020"),
  (`db:k={account}-2020`, "[db]\nk=anna-2020\ntoken=anna-2020"),
  ("db:k=1", "[db]\nk=1\npassword=%(k)s"),
  ("db:k=1", "[db]\nuser=u\n  [Zugangsdaten]\nk=1"),
]

test "a secret is compared, but nothing is shown of it or of what the others have" {
  (option, file) = secret_expectations[each(0..secret_expectations.size)]
  customers = named([("anna", file), ("bert", "[db]\nk=2\npin=\npassword=2"), ("carl", "")])
  expect entries([option], customers, marking(["pin"])) == ["bert, carl: {hidden}"]
}

test "a copy of a secret isn't shown even if nobody meets the expectation" {
  (secret, value) =
    each(("Sommer2020", "wie sommer2020"), (`So{{mmer`, `So{{{{mmer`), (`So{{mmer`, `So{{mmer`))
  expect entries(["s:k={value}"], fleet([(1, "[s] k=1 token={secret}")])) == ["c0: {hidden}"]
}

test "a setting that's marked for one customer is hidden for the others too" {
  customers = named([("anna", "[ACCOUNT]\npin=4711"), ("bert", "[ACCOUNT]\npin=on")])
  expect entries([`{account}:pin=off`], customers, marking(["anna:pin"]))
    == ["anna, bert: {hidden}"]
  expect entries([`{account}:pin=4711`], customers, marking(["anna:pin"])) == ["bert: {hidden}"]
}

test "a built-in word in one account's name hides nothing of the others" {
  customers = named([("geheimtipp", "[ACCOUNT]\nssl=on"), ("bert", "[ACCOUNT]\nssl=off")])
  expect entries([`{account}:ssl=off`, `{account}:ssl=on`], customers)
    == ["geheimtipp: {hidden}", `bert: [{account}] ssl is "off", but should be "on"`]
}

test "a harmless key is shown" {
  customers = fleet([(1, "[s] cache_key=domain"), (1, "[s] cache_key=path")])
  expect entries(["s:cache_key=domain"], customers, Patterns(harmless: ["cache_key"]))
    == [`c1: [s] cache_key is "path", but should be "domain"`]
}

fn as_template(text: Str) -> Text {
  text.replace(`{`, `{{`).replace(`}`, `}}`).replace("anna", `{account}`)
}

test "the report names exactly those who differ, and nothing else changes" (
  wanted: (SectionName, KeyName, Value),
  files: [(Bool, List<samples.SampleLine>); 5],
) {
  (section, key, value) = wanted
  accounts = ["anna", "bert", "geheimtipp", "on", `{account}`]
  var customers = List<Customer>(), differing = List<Text>()
  for i, (starts_right, lines) in files {
    right = value.text.replace("anna", accounts[i])
    var settings = config_of(lines)
    if starts_right {
      _ = settings.get_or_insert(section.text, Map()).get_or_insert(key.text, right)
    }

    if settings.get(section.text)?.get(key.text) != right { differing.push(accounts[i]) }
    customers.push(Customer { account: accounts[i], settings })
  }

  option = "{section.text}:{key.text}={as_template(value.text)}"
  listed = entries([option], customers)
    .flat_map(entry => entry.cut(':').0.split_text(", ").map(account => copy account))
  expect listed.sorted() == differing

  outcomes = find(expectation.parse_all([option]), customers, Patterns {})
  factored = factoring.factor(customers, outcomes: outcomes)
  var parts = factored.report.split_text("\n\n")
  _ = parts.remove(2)
  expect Factoring { ..factored, report: parts.join("\n\n") } == factoring.factor(customers)
}

// Each is a pattern, and the lines of anna's section, in which k is marked. OLD stands for its
// value.
const ways_to_mark: List<(Text, Text)> = [
  ("anna:k", "k=OLD"),
  ("anna:*", "user=u"),
  ("support:k", "user=u\n  [support]\nk=OLD"),
  ("pin", "user=u\n  [Zugangsdaten]\nk=OLD"),
  ("pin", "k=OLD\npin=%(K)s"),
  ("pin", "k=OLD\nbase=%(k)s\n[DEFAULT]\nurl=db://u:%(base)s@db"),
  ("pin", "password=%(k)s\n[DEFAULT]\nk=OLD"),
  ("pin", "password=%(k)s"),
]

test "an expectation is hidden from everyone if any file marks it, whatever they have now" {
  (pattern, lines) = ways_to_mark[each(0..ways_to_mark.size)]
  customers = named([
    ("anna", "[ACCOUNT]\n{lines}".replace("OLD", each("", "AltesPw123", "db://u:1@db"))),
    ("bert", each("", "[ACCOUNT]", "[ACCOUNT]\nk=", "[ACCOUNT]\nk=on", "[ACCOUNT]\nk=pw=1")),
  ])
  option = "\{account}:k={each("4711", "NeuesPw456")}"
  expect entries([option], each(customers, customers.reversed()), marking([pattern]))
    == ["anna, bert: {hidden}"]
}

test "an expectation is hidden from everyone if one file would mark a setting inside its value" {
  lines = each("user=u\n  [support]\nk=on", "password=%(pin)s")
  customers = named([("anna", "[db]\n{lines}"), ("bert", "[db]\nk=on")])
  expect entries(["db:k=host=db;pin=4711"], customers, marking(["support:pin"]))
    == ["anna, bert: {hidden}"]
}

// Each has a new password, which only the expectations mark.
const new_passwords: List<List<Text>> = [
  ["db:password=NeuesPw456"],
  ["db:pin='NeuesPw456' ; neu"],
  [`{account}:k=NeuesPw456`],
  ["db:url=db://u:NeuesPw456@db"],
  ["db:dump=mysqldump -pNeuesPw456"],
  ["db:master=NeuesPw456"],
  ["mail:ftp=NeuesPw456"],
  ["db:token=%(base)s", "db:base=NeuesPw456"],
  ["db:token=%(next)s"],
  ["db:password=NeuesPw456", "db:password=AnderesPw789"],
]

test "an expectation's secret isn't shown in another or in a customer's value, in any order" {
  marking_options = new_passwords[each(0..new_passwords.size)]
  copied = each("root/NeuesPw456", "NEUESPW456", "Basic dTpOZXVlc1B3NDU2", "Neues%50w456")
  customers = named([
    ("anna", "[db]\npassword=%(master)s\nnext=NeuesPw456\n[mail]\nuser=u\n  [Zugangsdaten]\nftp=1"),
    ("bert", "[s]\nnote={copied}"),
    ("carl", "[s]\nnote=other"),
  ])
  forward = marking_options + ["s:login={copied}", "s:{copied}=1", "{copied}:k=1", "s:note=none"]
  found = entries(each(forward, forward.reversed()), customers, marking(["pin", "anna:k"]))
  expect found.filter(entry => not entry.ends_with("involves a secret")) == [
    `bert: [s] note holds a secret, but should be "none"`,
    `carl: [s] note is "other", but should be "none"`,
    `anna: [s] note is absent, but should be "none"`,
  ]
  expect found.count(entry => entry.starts_with("anna, bert, carl: ")) == forward.size - 1
}

test "an expectation hides no copies if it's short, harmless or marked by an account's name" {
  (option, value) = each(
    ("db:password=4711", "4711"),
    ("db:cache_key=domain", "domain"),
    (`{account}:backend=localhost`, "localhost"),
  )
  customers = named([("geheimtipp", "[s]\nk=none"), ("bert", "[s]\nk={value}")])
  expect entries([option, "s:k=none"], customers, Patterns(harmless: ["cache_key"])).last()
    == "bert: [s] k is \"{value}\", but should be \"none\""
}
