import ./samples { SampleLine, config_of, customers_with, fleet, marking }

// Takes each account's current file and its generated one.
fn lines_for(files: [(Str, Str, Str)]) -> List<Text> {
  current = files.map(file => Customer.parse(file.0, file.1))
  generated = files.map(file => Customer.parse(file.0, file.2))
  compare(current, generated, marking(["pin"])).write().lines().map(line => copy line.trim())
}

test "order, spacing and comments aren't changes, but a key's case is" {
  expect lines_for([("x", "[a]\nb=1\nc=2\n[d]", "[d]\n; e\n[a]\nc: 2\nb = 1")]) == ["Unchanged: 1"]
  expect lines_for([("x", "[a]\nb=", "[a]\nB=")]) == [
    "x",
    "[a] B was absent, and is now empty",
    "x",
    "[a] b was empty, and is now absent",
    "Unchanged: 0",
  ]
}

test "a name that only one customer has gets its blank" {
  expect lines_for([("anna", "[vhost anna]\nroot=/anna", "[vhost anna]\nroot=/srv/anna\n x")])[1]
    == `[vhost {account}] root was "/{account}", and is now "/srv/{account}\nx"`
}

test "an account that's in a text by chance shares the others' entry, in the order of bytes" {
  files = ["web", "b-2", "b", "Z"].map(account => (account, "[web]\nk=/web", "[web]\nk=/web2"))
  expect lines_for(files)
    == ["Z, b, b-2, web", `[web] k was "/web", and is now "/web2"`, "Unchanged: 0"]
}

// Each is the rest of a file with a secret, and of one that differs only in what's secret.
const secret_changes: List<(Text, Text)> = [
  ("password=1", "password=2"),
  ("pin=", ""),
  ("url=db://u:x@db", "url=db://db"),
  ("user=u\n  pin=1", "user=u"),
  ("password=%(base)s\nbase=1", "base=2"),
  ("password=Sommer2020", "note=wie Sommer2020"),
  ("password=Sommer2020", "Sommer2020=1"),
  ("password=Sommer2020", "[ftp Sommer2020]\nk=1"),
  ("[Zugangsdaten]", ""),
]

test "a change is hidden if either side has a secret, or the other side's" {
  (first, second) = secret_changes[each(0..secret_changes.size)]
  (before, after) = each((first, second), (second, first))
  expect lines_for([("anna", "[db]\n{before}", "[db]\n{after}")])
    == ["Secrets changed: anna", "Unchanged: 0"]
}

test "the secrets of a customer who's new, or has no record, are hidden too" {
  current = fleet([(2, "[s] a=1")]) + [Customer.parse("fred", "[s]\ntoken=Sommer2020")]
  generated = fleet([(1, "[s] a=Sommer2020"), (1, "[s] a=Winter2021")])
    + [Customer.parse("emil", "[s]\ntoken=Winter2021")]
  expect compare(current, generated, Patterns {}).write()
    == "Secrets changed: c0, c1\nNew: emil\nNo record: fred\nUnchanged: 0\n"
}

// Makes the changes that are shown for an account. No sample has an account's name in it.
fn replayed(customer: Customer, comparison: Comparison) -> Config {
  var settings = copy customer.settings, removed = List<Text>()
  for change, accounts in comparison.entries {
    if not accounts.has(customer.account) { continue }
    expect unescaped(change.before) == state_at(customer.settings, change.place)
    expect change.before != change.after
    edit section = settings.get_or_insert(change.place.section, Map())
    match (change.place.key, unescaped(change.after)) {
      (some(key), :value(value)) => section[key] = value
      (some(key), _) => section.swap_remove(key)
      (none, :absent) => removed.push(change.place.section)
      (none, _) => {}
    }
  }

  settings.retain((name, section) => not (removed.has(name) and section.is_empty()))
  settings
}

fn unescaped(state: State) -> State {
  if state is :value(text) { :value(text.replace(`{{`, `{`).replace(`}}`, `}`)) } else { state }
}

test "the changes that are shown give the generated file, exactly if no secret changed" (
  files: List<(List<SampleLine>, List<SampleLine>, List<SampleLine>)>,
) {
  current = customers_with(files.map(file => config_of(file.0 + file.1)))
  generated = customers_with(files.map(file => config_of(file.0 + file.2)))
  comparison = compare(current.reversed(), generated, Patterns {})
  for i, customer in current {
    expect (replayed(customer, comparison) != generated[i].settings)
      == comparison.secrets_changed.has(customer.account)
  }
}
