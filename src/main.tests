// Whole runs that factor a folder. Those about secrets, --expect, --generate and --current are in
// main_*.tests.
import server/scenarios {
  CommandResult, check_all_or_nothing, check_concurrent, read_file, run_command, write_file,
}
import ./ini { Ini }
import ./runs { anna, bert, factor_fleet, four, refusal, summary, with_tool, write_customers }

fn without_spaces(path: Str) -> Text? { (try read_file(path)).words().list().join("") }

test "factoring writes profiles, exceptions and regenerated files" with scenarios {
  with_tool(() => {
    expect run_command("--secret web:pin in out")
      == summary(customers: 2, lines: 7, shared: 2, own: 3)
    expect without_spaces("out/profiles/profile-1.json") == `{"web":{"root":"/srv/{account}"}}`
    expect without_spaces("out/customers/anna.json")
      == `{"profile":"profile-1","encoding":"utf8","exceptions":{"web":{"index":"","pin":"1234"}}}`
    expect read_file("out/regenerated/bert.ini") == "{bert}\n"
  })
}

test "every ACCOUNT.ini is saved, however it's named" with scenarios {
  with_tool(() => {
    accounts = [
      "Anna", "anna.ini", "anna.json", ".", "..", "a b", "ü", "profile-1", "c:", ".git", "a\\b",
      "-a", "~",
    ]
    write_customers(accounts.map(account => (account, "[s]\nowner = {account}\n")))
    expect run_command("in out").exit_code == 0
    expect run_command("--generate out again").exit_code == 0
    for account in accounts {
      expect read_file("again/{account}.ini") == read_file("out/regenerated/{account}.ini")
      expect read_file("out/regenerated/{account}.ini") == "[s]\nowner = {account}\n\n"
      expect read_file("out/customers/{account}.json") is not none
    }
  })
}

test "--rare sets what's reported" with scenarios {
  with_tool(() => {
    for i in 0..8 { write_file("many/c{i}.ini", "[s]\na=1\nb=1\ndebug={i < 2}") }
    expect run_command("many strict").exit_code == 0
    expect (read_file("strict/report.txt") else "").contains("There are no rare deviations.")
    expect run_command("many loose --rare 25").exit_code == 0
    expect (read_file("loose/report.txt") else "").contains(
      "c0, c1 (profile-1)\n    [s] debug is \"true\" (2 of 8)"
    )
    expect run_command("many out --rare 26").exit_code == 2
  })
}

test "sections and keys with the account in their names are compared" with scenarios {
  with_tool(() => {
    found = factor_fleet("", four, account => """
      [vhost {account}.de]
      root = /srv/{account}
      ssl = {if account == "dora" { "off" } else { "on" }}
      [alias]
      info@{account}.de = {account}
      """)
    expect found == [
      "Profiles:   1, with 10 lines",
      "Exceptions: 1, including secrets",
      "dora (profile-1)",
      `[vhost {account}.de] ssl is "off" (1 of 4), but usually "on" (3)`,
    ]
    expect without_spaces("out/customers/dora.json")
      == `{"profile":"profile-1","encoding":"utf8","exceptions":{"vhostdora.de":{"ssl":"off"}}}`
  })
}

test "a section that everyone has is no deviation for the account that it's named like"
    with scenarios {
  with_tool(() => {
    expect factor_fleet(
      "",
      ["anna", "bert", "carl", "web"],
      account => "[vhost {account}]\nssl = on",
    ) == ["Profiles:   1, with 7 lines", "Exceptions: 0, including secrets"]
  })
}

test "two sections of a profile may fill in alike" with scenarios {
  with_tool(() => {
    found = factor_fleet("", ["anna", "bert", "carl", "demo"], account => {
      own = if account == "demo" { "" } else { "[vhost {account}]\nssl = on\n" }
      "{own}[vhost demo]\nssl = on"
    })

    expect found == ["Profiles:   1, with 9 lines", "Exceptions: 0, including secrets"]
  })
}

test "every unreadable file is named, without its text, and nothing is written" with scenarios {
  with_tool(() => {
    write_file("in/carl.ini", "[db]\npassword hunter2\n")
    write_file("in/carl.ini.bak", "")
    write_file("in/dora.ini", "password = hunter2\n")
    expect run_command("in out") == refusal(1, [
      "carl.ini:2: expected a [section] or key = value",
      "skipped carl.ini.bak, which isn't named ACCOUNT.ini",
      "dora.ini:1: expected a [section] first",
      "couldn't read 2 files, so nothing was written",
    ])
    expect read_file("out/customers/anna.json") is none
  })
}

test "a repeated password is refused by its line, and neither value is quoted" with scenarios {
  with_tool(() => {
    write_file("in/bert.ini", "[db]\npassword = Sommer2020\npassword = Herbst2020\n")
    expect run_command("in out") == refusal(1, [
      "bert.ini:3: this key is already in its section",
      "couldn't read 1 file, so nothing was written",
    ])
    expect read_file("out/report.txt") is none
  })
}

test "a UTF-8 file that was edited in Latin-1 is refused, and not garbled" with scenarios {
  with_tool(() => {
    write_file("in/carl.ini", concat(["; ge", [0xe4], "ndert\n[web]\nSchlüssel = Sommer2020\n"]))
    expect run_command("in out") == refusal(1, [
      "carl.ini:3: this line has UTF-8, but the file also has Windows-1252",
      "couldn't read 1 file, so nothing was written",
    ])
  })
}

test "a folder with no customers is refused" with scenarios {
  with_tool(() => {
    write_file("other/.ini", "")
    expect run_command("other out") == refusal(1, [
      "skipped .ini, which isn't named ACCOUNT.ini",
      "there are no .ini files in other",
    ])
    expect run_command("missing out") == refusal(1, [`"missing": no such file or folder`])
  })
}

test "a file that comes back changed exits with 4, and nothing is written" with scenarios {
  with_tool(() => {
    Ini.render.answer_next(anna.bytes)
    Ini.render.answer_next("{bert}index =\n".bytes)
    expect run_command("in out")
      == refusal(4, ["bert.ini wasn't regenerated exactly, so nothing was written"])
    expect read_file("out/regenerated/anna.ini") is none and read_file("out/report.txt") is none
  })
}

test "the output never replaces the originals" with scenarios {
  with_tool(() => {
    expect run_command("in in") == refusal(3, ["couldn't create in: it already exists"])
    expect read_file("in/anna.ini") == anna
  })
}

test "the output never replaces an earlier one" with scenarios {
  with_tool(() => {
    write_file("out/report.txt", "an earlier report\n")
    expect run_command("in out") == refusal(3, ["couldn't create out: it already exists"])
    expect read_file("out/report.txt") == "an earlier report\n"
    expect read_file("out/customers/anna.json") is none
  })
}

test "whatever fails, the output is whole or missing" with scenarios {
  with_tool(() => check_all_or_nothing("in out"))
}

test "two runs into one folder don't mix their files" with scenarios {
  with_tool(() => check_concurrent("in out", "in out --secret pin", busy: ["in progress"]))
}
