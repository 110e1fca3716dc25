import ./config { line_count }
import ./samples { SampleLine, config_of, customers_with, fleet, marking, parsed }

test "a profile has what most members have, and the rest are exceptions" {
  factored =
    factor(fleet([(1, "[s] a=1 b=/c0 c="), (1, "[s] a=1 b=/c1 c= [t]"), (1, "[s] a=1 b=/c2")]))
  expect factored.profiles.map(profile => json.encode(profile.templates))
    == [`{"s":{"a":"1","b":"/{account}","c":""}}`]
  expect factored.records.map(record => json.encode(record.exceptions))
    == [`{}`, `{"t":{}}`, `{"s":{"c":null}}`]
}

test "a tie stays out of the profile" {
  factored = factor(fleet([(1, "[s] a=1 b=1"), (1, "[s] a=1 b=2")]))
  expect factored.profiles[0].templates == parsed("[s]\na=1")
}

test "a secret isn't shared even if everyone has the same one" {
  factored = factor(fleet([(3, "[s] a=1 password=x pin=1")]), marking(["pin"]))
  expect factored.profiles[0].templates == parsed("[s]\na=1")
  expect json.encode(factored.records[2].exceptions) == `{"s":{"password":"x","pin":"1"}}`
}

test "a profile doesn't spell out a password once its blank is filled in" {
  factored = factor(fleet([
    (1, "[s] a=1 b=1 password=c0-2020! start=c0-2020!"),
    (1, "[s] a=1 b=1 start=c1-2020!"),
    (1, "[s] a=1 b=1 start=c2-2020!"),
  ]))
  expect factored.profiles[0].templates == parsed("[s]\na=1\nb=1")
}

test "a customer like no other has no profile" {
  factored = factor(fleet([(2, "[s] a=1"), (1, "[t] b=1")]))
  expect json.encode(factored.records[2]) == `{"encoding":"utf8","exceptions":{"t":{"b":"1"}}}`
}

test "factoring never makes the whole longer" (
  common: List<SampleLine>,
  files: List<List<SampleLine>>,
) {
  customers = customers_with(files.map(lines => config_of(common + lines)))
  factored = factor(customers)
  before = customers.sum(customer => line_count(customer.settings))
  shared = factored.profiles.sum(profile => line_count(profile.templates))
  expect shared + factored.records.sum(record => exceptions.count(record.exceptions)) <= before
}

test "a password that's referred to isn't shared" {
  file = "[DEFAULT] base=Sommer2020 [db] master=%(Base)s password=%(master)s host=db1"
  factored = factor(fleet([(4, file)]))
  expect factored.profiles[0].templates == parsed("[DEFAULT]\n[db]\nhost=db1")
  expect factored.report.ends_with("Secret settings weren't compared.\n")
}

test "a section's own pin isn't reported if DEFAULT's is marked" {
  customers = fleet([
    (1, "[DEFAULT] pin=Sommer2020 [db] host=db1 pin=Herbst2020"),
    (3, "[DEFAULT] pin=Sommer2020 [db] host=db1"),
  ])
  expect factor(customers, marking(["DEFAULT:pin"])).report
    .contains("There are no rare deviations.")
}

test "what --secret marks for one member stays out of that profile, and no other" {
  setting = each("pin=4711", "dsn=host=db;pin=4711", "user=u\n  pin=4711")
  own = each(setting, setting.replace("4711", "1"), "")
  files = List.filled_by(6, i => {
    plan = if i < 4 { "[s]\na=1\nb=1\nc=1\nd=1" } else { "[t]\na=2\nb=2\nc=2\nd=2" }
    parsed("{plan}\n[vhost c{i}.de]\n{if i == 0 { own } else { setting }}")
  })

  factored = factor(customers_with(files), marking(["vhost c0.de:pin"]))
  expect factored.profiles.map(profile => profile.templates[`vhost {account}.de`].size) == [0, 1]
}

test "what --secret marks through one member's indented header stays out of its profile" {
  files = [parsed("[db]\na=1\nb=1\nuser=u\n  [support]\npin=4711")]
    + List.filled(3, parsed("[db]\na=1\nb=1\nuser=u\npin=4711"))
  expect factor(customers_with(files), marking(["support:pin"])).profiles[0].templates
    == parsed("[db]\na=1\nb=1\nuser=u")
}
