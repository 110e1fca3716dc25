// Whole runs of --generate: the files that it writes, and the profiles and records that it refuses.
import server/scenarios { CommandResult, check_all_or_nothing, read_file, run_command, write_file }
import ./customer { Customer }
import ./patterns { Pattern }
import ./runs { basis, refusal, secret_in_basis, uses_basis, with_tool, write_factored }

test "--generate writes each record's profile, with its exceptions applied" with scenarios {
  with_tool(() => {
    write_factored([
      basis,
      ("customers/anna", uses_basis),
      (
        "customers/bert",
        `{"profile": "basis", "exceptions": {"web": {"root": null, "index": ""}}}`,
      ),
      ("customers/carl", `{"profile": "basis", "exceptions": {"web": null, "{account}": {}}}`),
    ])
    expect run_command("--generate fact out --rare 0")
      == CommandResult { stdout: "Generated and reread: 3\n" }
    expect read_file("out/anna.ini") == "[web]\nroot = /srv/anna\n\n"
    expect read_file("out/bert.ini") == "[web]\nindex = \n\n"
    expect read_file("out/carl.ini") == "[\{account}]\n\n"
  })
}

// Settings that are secret for some accounts, in some orders, or beside some others.
table Tricky    | text: Str {
  plain         | "index = index.php"
  same_value    | "start = index.php"
  path          | "root = /srv/ACCOUNT/\{x}"
  named_key     | "info@ACCOUNT.de = postmaster"
  command       | "sync = rsync ACCOUNT -ptgoDrl"
  pin           | "pin = 4711"
  inner_pin     | "dsn = host=db;pin=4711"
  secret_header | "user = u\n  [Zugangsdaten]"
  named_header  | "owner = u\n  [support]"
  reference     | "password = %(base)s"
  base          | "base = 0815"
  other_account | "token = sommer"
  harmless      | "cache_key = domain"
}

test "an unedited result is accepted, and gives its regenerated files" (
  common: List<Tricky>,
  files: [(List<Tricky>, List<Tricky>, Tricky?); 5],
) with scenarios {
  accounts = ["anna", "sommer", "monkey", "mysql01", "geheimtipp"]
  with_tool(() => {
    var customers = List<Customer>()
    for i, (first, last, dropped) in files {
      lines =
        Set.of(first + common + last).keys().filter(line => line != dropped).map(line => line.text)
      text =
        "[s]\na=1\nb=1\nc=1\n[vhost ACCOUNT]\n{lines.join("\n")}".replace("ACCOUNT", accounts[i])
      write_file("fleet/{accounts[i]}.ini", text)
      customers.push(Customer.parse(accounts[i], text))
    }

    var options = ""
    for pattern in ["*anna:pin", "support:index"] {
      if Pattern(pattern).marks_anything(customers) { options.add(" --secret {pattern}") }
    }

    if Pattern("*m*:cache_key").calls_anything_harmless(customers) {
      options.add(" --harmless *m*:cache_key")
    }

    expect run_command("fleet fact{options}").exit_code == 0
    for i, current in ["", " --current fleet", " --current fact/regenerated"] {
      expect run_command("--generate fact out{i}{options}{current}") == CommandResult {
        stdout: "Generated and reread: 5\n{if i == 0 { "" } else { "Unchanged: 5\n" }}",
      }

      for account in accounts {
        expect read_file("out{i}/{account}.ini") == read_file("fact/regenerated/{account}.ini")
      }
    }
  })
}

test "the profiles may be missing, but not the records, and other files are skipped"
    with scenarios {
  with_tool(() => {
    expect run_command("--generate in out")
      == refusal(1, [`"in/customers": no such file or folder`])

    write_file("fact/customers/anna.json~", "")
    skipped = "skipped customers/anna.json~, which isn't named ACCOUNT.json"
    expect run_command("--generate fact out") == refusal(1, [
      skipped,
      "there are no records in fact/customers",
      "found 1 mistake, so nothing was written",
    ])

    write_factored([("customers/anna", `{}`)])
    expect run_command("--generate fact out")
      == CommandResult { stdout: "Generated and reread: 1\n", stderr: "inifactor: {skipped}\n" }
    expect read_file("out/anna.ini") == ""
  })
}

test "every faulty profile and record is named, without its text" with scenarios {
  with_tool(() => {
    write_factored([
      basis,
      ("profiles/profi", `{"web": {"root": "/srv/{acount}"}}`),
      ("profiles/shop", `{"db": {"password": Sommer2020}}`),
      ("profiles/", ""),
      ("customers/anna", `{"profile": "gold"}`),
      ("customers/bert", uses_basis),
      ("customers/carl", `{"profil": "basis"}`),
      ("customers/dora", `{"profile": "shop"}`),
      ("customers/emil", `{"profile": "../profiles/basis"}`),
    ])
    expect run_command("--generate fact out") == refusal(1, [
      "skipped profiles/.json, which isn't named NAME.json",
      `profiles/profi.json:1: this has a blank other than {account}`,
      "profiles/shop.json:1: this isn't valid JSON",
      "customers/anna.json: the profile that it names is missing",
      "customers/carl.json:1: unknown field: expected profile, encoding or exceptions",
      "customers/emil.json: the profile that it names is missing",
      "found 5 mistakes, so nothing was written",
    ])
    expect read_file("out/bert.ini") is none
  })
}

test "a profile with a copy of a secret is named, even beside an unreadable current file"
    with scenarios {
  with_tool(() => {
    write_factored([
      ("profiles/basis", `{"web": {"root": "/srv/{account}", "note": "wie Sommer2020"}}`),
      ("customers/anna", uses_basis),
      ("customers/bert", `{"exceptions": {"db": {"password": "Sommer2020"}}}`),
    ])
    expect run_command("--generate fact out")
      == refusal(1, [secret_in_basis, "found 1 mistake, so nothing was written"])

    write_file("in/carl.ini", "password = Sommer2020")
    expect run_command("--generate fact out --current in") == refusal(1, [
      "carl.ini:1: expected a [section] first",
      secret_in_basis,
      "couldn't read 1 file, so nothing was written",
    ])
    expect read_file("out/anna.ini") is none
  })
}

test "a cron line's password isn't accepted in an edited profile" with scenarios {
  with_tool(() => {
    write_factored([
      (
        "profiles/basis",
        `{"cron": {"0 3 * * * mysqldump -u root -pSommer2020 --host": "db shop"}}`,
      ),
      ("customers/anna", uses_basis),
    ])
    expect run_command("--generate fact out")
      == refusal(1, [secret_in_basis, "found 1 mistake, so nothing was written"])
  })
}

test "--harmless may be needed for a profile that nobody uses" with scenarios {
  with_tool(() => {
    write_factored([("profiles/shop", `{"db": {"cache_key": "domain"}}`), ("customers/anna", `{}`)])
    expect run_command("--generate fact out").exit_code == 1
    expect run_command("--generate fact out --harmless cache_key").exit_code == 0
  })
}

test "a file that wouldn't be reread exactly exits with 4, and nothing is written" with scenarios {
  own = each(
    `{"konto": {"ort": "Łódź"}}`,
    `{"a": {"b=c": "d"}}`,
    `{"a": {"b": " c"}}`,
    `{"a": {"b\nc": ""}}`,
  )
  with_tool(() => {
    record = "\{\"profile\": \"basis\", \"encoding\": \"windows_1252\", \"exceptions\": {own}}"
    write_factored([
      basis,
      ("customers/anna", uses_basis),
      ("customers/bert", record),
      ("customers/carl", record),
    ])
    expect run_command("--generate fact out")
      == refusal(4, ["bert.ini, carl.ini wouldn't be reread exactly, so nothing was written"])
    expect read_file("out/anna.ini") is none
  })
}

test "generated files replace no folder, and are whole or missing" with scenarios {
  with_tool(() => {
    write_factored([basis, ("customers/anna", uses_basis), ("customers/bert", uses_basis)])
    expect run_command("--generate fact in")
      == refusal(3, ["couldn't create in: it already exists"])
    check_all_or_nothing("--generate fact out")
  })
}
