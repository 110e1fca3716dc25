import ./config { line_count }
import ./samples { Line, config_of, customers_with, fleet, parsed }

test "a profile has what most members have, and the rest are exceptions" {
  factored =
    factor(fleet([(1, "[s] a=1 b=/c0 c="), (1, "[s] a=1 b=/c1 c= [t]"), (1, "[s] a=1 b=/c2")]), [])
  expect factored.profiles.map(profile => json.encode(profile.templates))
    == [`{"s":{"a":"1","b":"/{account}","c":""}}`]
  expect factored.records.map(record => json.encode(record.exceptions))
    == [`{}`, `{"t":{}}`, `{"s":{"c":null}}`]
}

test "a tie stays out of the profile" {
  factored = factor(fleet([(1, "[s] a=1 b=1"), (1, "[s] a=1 b=2")]), [])
  expect factored.profiles[0].templates == parsed("[s]\na=1")
}

test "a secret isn't shared even if everyone has the same one" {
  factored = factor(fleet([(3, "[s] a=1 password=x pin=1")]), ["pin"])
  expect factored.profiles[0].templates == parsed("[s]\na=1")
  expect json.encode(factored.records[2].exceptions) == `{"s":{"password":"x","pin":"1"}}`
}

test "a customer like no other has no profile" {
  factored = factor(fleet([(2, "[s] a=1"), (1, "[t] b=1")]), [])
  expect json.encode(factored.records[2]) == `{"encoding":"utf8","exceptions":{"t":{"b":"1"}}}`
}

test "factoring never makes the whole longer" (common: List<Line>, files: List<List<Line>>) {
  customers = customers_with(files.map(lines => config_of(common + lines)))
  factored = factor(customers, [])
  before = customers.sum(customer => line_count(customer.settings))
  shared = factored.profiles.sum(profile => line_count(profile.templates))
  expect shared + factored.records.sum(record => exceptions.count(record.exceptions)) <= before
}
