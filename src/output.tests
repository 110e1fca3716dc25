import ./samples { SampleLine, config_of, fleet }

fn three_customers() -> List<Customer> { fleet([(2, "[s] a=1 b=1 c="), (1, "[s] a=1 b=1")]) }

test "there are no files but the report, the profiles, and two for each customer" {
  customers = fleet([(2, "[s] a=1"), (1, "")])
  expect Output.factored(customers, factoring.factor(customers)).files.keys().sorted() == [
    "customers/c0.json", "customers/c1.json", "customers/c2.json", "profiles/profile-1.json",
    "regenerated/c0.ini", "regenerated/c1.ini", "regenerated/c2.ini", "report.txt",
  ]
}

test "an absent setting that came back empty is caught" {
  customers = three_customers()
  var factored = factoring.factor(customers)
  factored.records[2].exceptions.clear()
  expect Output.factored(customers, factored) fails Mismatch { account: "c2" }
}

test "a wrong or a missing profile is caught" {
  customers = three_customers()
  var factored = factoring.factor(customers)
  factored.profiles[0].templates["extra"] = Map()
  expect Output.factored(customers, factored) fails Mismatch { account: "c0" }
  factored.profiles.clear()
  expect Output.factored(customers, factored) fails Mismatch { account: "c0" }
}

test "a file that Python wrote wrongly is caught" {
  customers = three_customers()
  Ini.render.answer_next(each("", "nonsense", "[s]\na=1\nb=1", "[s]\na=1\nb=2\nc=").bytes)
  expect Output.factored(customers, factoring.factor(customers)) fails Mismatch { account: "c0" }
}

// Some of these are in the sample values, by design or by chance.
const accounts: List<Text> = ["anna", "bert", "n", "account", `{`, "€"]

test "every generated customer is regenerated exactly" (
  common: List<SampleLine>,
  files: [(Bool, List<SampleLine>, ini.Encoding); 6],
) {
  customers = List.filled_by(accounts.size, i => {
    (is_copy, own, encoding) = files[i]
    Customer {
      account: accounts[i],
      settings: config_of(if is_copy { common + own } else { own }),
      encoding,
    }
  })

  made = Output.factored(customers, factoring.factor(customers))
  for customer in customers {
    expect Ini.parse(made.files["regenerated/{customer.account}.ini"], customer.encoding)
      == customer.settings
  }
}

const fragments: List<Text> = [
  "",
  "a",
  "a",
  "b",
  "\n",
  "\r",
  " ",
  "\u{a0}",
  "\u{0}",
  "=",
  ":",
  "[",
  "]",
  "#",
  "%",
  "Ł",
]

test "whatever a customer's texts hold, its file reads back or is refused" (
  drawn: List<[[u8; 3]; 3]>,
  encoding: ini.Encoding,
) {
  var settings: Config = Map()
  for line in drawn {
    texts = line.map(text => text.map(n => copy fragments[n % fragments.size]).join(""))
    settings.get_or_insert(texts[0], Map())[texts[1]] = texts[2]
  }

  made = Output.generated([Customer { account: "anna", settings, encoding }]) catch e {
    expect e.accounts == ["anna"]
    return
  }

  expect made.folders.is_empty() and made.files.keys() == ["anna.ini"]
  expect Ini.parse(made.files["anna.ini"], encoding) == settings
}
