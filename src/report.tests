import ./config { Config, Section }
import ./customer { Customer }
import ./factoring
import ./samples { SampleLine, Value, config_of, customers_with, fleet, marking }

fn report_on(customers: [Customer]) -> Text { factoring.factor(customers).report }

test "the report lists profiles, and each customer's deviations" {
  customers = fleet([
    (1, "[s] a= b=/c0 c=1 d=1 e=1 [debug]"),
    (1, "[s] b=/c0 c=1 d=1 e=1"),
    (1, "[other] password=sesam1 url=x:sesam1"),
    (2, "[mail] a=1"),
    (6, "[s] a=1 b=/c0 c=1 d=1 e=1"),
  ])

  expect report_on(customers) == """
    Profiles
      profile-1: 8 customers
      profile-2: c3, c4
      no profile, and so not compared: c2

    Rare deviations, which may be forgotten temporary fixes
      c0 (profile-1)
        [s] a is empty (1 of 8), but usually "1" (6)
      c1 (profile-1)
        [s] a is absent (1 of 8), but usually "1" (6)
      c0 (profile-1)
        [debug] is present (1 of 8), but usually absent (7)

    Secret settings weren't compared.
    Other values left out for containing a secret: 1

    """
}

test "a copied fix is listed once, after the rarer ones" {
  expect report_on(fleet([(2, "[s] a=2 b=1"), (1, "[s] a=1 b=2"), (37, "[s] a=1 b=1")]))
      .lines()[4..8]
    == [
      "  c2 (profile-1)",
      `    [s] b is "2" (1 of 40), but usually "1" (39)`,
      "  c0, c1 (profile-1)",
      `    [s] a is "2" (2 of 40), but usually "1" (38)`,
    ]
}

test "a rare fix is reported even if its copies have a profile of their own" {
  expect report_on(fleet([(6, "[s] a=2 b=1 c=1"), (114, "[s] a=1 b=1 c=1")])).lines()[..7] == [
    "Profiles",
    "  profile-1: 114 customers",
    "  profile-2: 6 customers",
    "",
    "Rare deviations, which may be forgotten temporary fixes",
    "  c0, c1, c2, c3, c4, c5 (profile-2, compared with profile-1)",
    `    [s] a is "2" (6 of 120), but usually "1" (114)`,
  ]
}

test "a small profile's own deviation is listed once, and an unlike profile isn't compared" {
  customers = fleet([
    (1, "[s] a=2 b=2 c=1 d=1 e=3"),
    (5, "[s] a=2 b=2 c=1 d=1 e=1"),
    (2, "[s] v=1 w=1 x=1 y=1 z=1"),
    (114, "[s] a=1 b=1 c=1 d=1 e=1"),
  ])

  expect report_on(customers).lines().filter(line => line.starts_with("    [")) == [
    `    [s] e is "3" (1 of 120), but usually "1" (119)`,
    `    [s] a is "2" (6 of 120), but usually "1" (114)`,
    `    [s] b is "2" (6 of 120), but usually "1" (114)`,
  ]
}

test "an earlier customer's name that was left in a copy is reported" {
  expect report_on(fleet([(1, "[s] a=1 b=/c0"), (2, "[s] a=1 b=/c1")]))
    .contains(`[s] b is "/c1" (1 of 3), but usually "/{account}" (2)`)
}

test "a file can't send control characters to the reader's terminal" {
  expect report_on(fleet([(3, "[s] a=1"), (1, "[s] a=1 \u{1b}c=\u{1b}")]))
    .contains("[s] \u{fffd}c is \"\\u001b\"")
}

test "a password that's indented under another key isn't reported" {
  customers = fleet([(1, "[db] a=1 b=1 user=u \tpassword=Xy9921abc"), (3, "[db] a=1 b=1 user=u")])
  expect report_on(customers).lines()[3..] == [
    "There are no rare deviations.",
    "",
    "Secret settings weren't compared.",
    "Other values left out for containing a secret: 1",
  ]
}

test "the report says so if a setting was left out for its name" {
  hidden = each("domain_debug=on", "[domain] debug=on")
  customers = fleet([(1, "[s] a=1 b=1 cache_key=domain {hidden}"), (3, "[s] a=1 b=1")])
  expect report_on(customers).ends_with("Other values left out for containing a secret: 1\n")
}

test "whether a secret is there, and what it is, changes neither profiles nor report" (
  common: List<SampleLine>,
  files: List<(List<SampleLine>, u8?)>,
) {
  without = customers_with(files.map(file => config_of(common + file.0)))
  var with_pins = copy without
  for i, (_, pin) in files {
    number = pin else continue
    for _, edit section in with_pins[i].settings { section["pin"] = "hidden {number % 3}" }
  }

  first = factoring.factor(without, marking(["pin"]))
  second = factoring.factor(with_pins, marking(["pin"]))
  expect first.profiles == second.profiles and first.report == second.report
}

// One of the sample values has an indented [b].
fn is_under_b(section: Section, key: Str) -> Bool {
  at = section.position(key) else panic("the section has the key")
  section.values()[..at].has(Value.lines.text)
}

// Another refers to root.
fn is_referred(settings: Config, name: Str, key: Str) -> Bool {
  key is "root" | "Root" and settings.any((other, keys) => {
    keys.get("password") == Value.symbols.text
      and (other == name
        or other == "DEFAULT"
        or name == "DEFAULT"
        or (is_under_b(keys, "password") and is_under_b(settings[name], key)))
  })
}

test "every unmarked setting is either compared or counted" (files: List<List<SampleLine>>) {
  var customers = customers_with(files.map(lines => config_of(lines)))

  // These are in a section's name, a key and a value of the samples.
  tokens = each("a] [ü", "max größe", "/srv/anna", "a] [ü,max größe,/srv/anna")
  customers.push(Customer.parse("owner", "[s]\ntokens={tokens}"))

  var missing = 0
  for i, outline in samples.outlines_of(customers) {
    for name, section in customers[i].settings {
      missing += section.count((key, _) => {
        is_marked = key is "password" | "tokens" or is_referred(customers[i].settings, name, key)
        not is_marked and outline.templates.get(name)?.get(key) is none
      })
    }
  }

  expect report_on(customers).lines().last()
    == if missing > 0 {
      "Other values left out for containing a secret: {missing}"
    } else {
      "Secret settings weren't compared."
    }
}

type Fix = changed | emptied | removed | added
type Copies = Int where 1 <= it <= 6

test "a rare fix is reported with all of its copies, however they're grouped" (
  fixes: [Fix?; 3],
  copies: Copies,
) {
  usual = "[s] a=1 b=1 c=1 d=1 e=1 k0=1 k1=1 k2=1"
  var fixed = copy usual, expected = List<Text>()
  for i, fix in fixes {
    (line, finding) = match fix else continue {
      :changed => ("k{i}=2", "k{i} is \"2\"")
      :emptied => ("k{i}=", "k{i} is empty")
      :removed => ("", "k{i} is absent")
      :added => ("k{i}=1 new{i}=1", "new{i} is \"1\"")
    }

    fixed = fixed.replace("k{i}=1", line)
    expected.push("{List.filled_by(copies, n => "c{n}").join(", ")} [s] {finding}")
  }

  // The others have two plans, and neither is a deviation from the other.
  other_plan = "[s] a=2 b=2 c=2 d=1 e=1 k0=1 k1=1 k2=1"
  customers = fleet([(copies, fixed), (18, usual), (20, other_plan)])
  lines = factoring.factor(customers, rare: 25).report.lines()
  var found = List<Text>()
  for i, line in lines {
    if line.starts_with("    [") {
      found.push("{lines[i - 1].cut('(').0.trim()} {line.cut('(').0.trim()}")
    }
  }

  expect found.sorted() == expected.sorted()
}

test "a name is called absent exactly for those who lack it, whatever hides it for one of them" {
  (account, password) = each(
    ("mueller", "mueller"),
    ("mueller", "MUELLER"),
    ("mueller-gmbh", "eller-g"),
    ("geheimtipp", "1"),
    ("monkey", "1"),
    ("mysql01", "1"),
  )
  line =
    each("[vhost NAME.de]\nssl=on", "info@NAME.de=on", "[NAME=1]", "[NAME -ptg]", "NAME -ptg=1")
  lacking = each("nobody", "anna", account)
  customers = ["anna", "bert", "carl", "dora", account].map(name => {
    own = if name == lacking { "" } else { line.replace("NAME", name) }
    Customer.parse(name, "[s]\na=1\nb=1\nc=1\nd=1\ne=1\npassword={password}\n{own}")
  })

  lines = report_on(customers).lines().map(text => copy text)
  var called_absent = List<Text>()
  for i, text in lines {
    if text.contains(" is absent") { called_absent.push(lines[i - 1].cut('(').0.trim()) }
  }

  // A name that would be marked isn't compared even if it's missing, or that would tell who has it.
  would_be_marked = account == "geheimtipp" or (account == "monkey" and not line.starts_with("["))
  is_reported = lacking == "anna" or (lacking == account and not would_be_marked)
  expect called_absent.join("; ") == if is_reported { lacking } else { "" }
}
