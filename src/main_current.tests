// Whole runs of --generate with --current, which prints what changes.
import server/scenarios { CommandResult, read_file, run_command, write_file }
import ./runs {
  four, refusal, secret_in_basis, uses_basis, with_tool, write_customers, write_factored,
}

test "--current shows each change once, with those of the fewest customers first" with scenarios {
  with_tool(() => {
    write_factored([
      (
        "profiles/basis",
        `{"web": {"gzip": "on", "root": "/data/{account}"},`
          + `"php": {"memory_limit": "256M", "disable_functions": ""},`
          + `"redis {account}": {"prefix": "{{{account}}}"}}`,
      ),
      ("customers/anna", `{"profile": "basis", "encoding": "utf8", "exceptions": {}}`),
      (
        "customers/bert",
        `{"profile": "basis", "exceptions": {"php": {"memory_limit": "512M"}, "redis bert": null}}`,
      ),
      ("customers/carl", `{"exceptions": {"mail": {"quota": "2G"}}}`),
      ("customers/dora", uses_basis),
      ("customers/emil", uses_basis),
    ])
    write_file("in/carl.ini", "[mail]\nquota = 2G\n")
    write_customers(
      [
        ("anna", "[php]\nmemory_limit = 128M\ndisable_functions = \n"),
        ("bert", "[php]\nmemory_limit = 512M\ndisable_functions = \n"),
        ("dora", "[php]\nmemory_limit = 128M\n[wartung]\n"),
        ("fred", ""),
      ],
      common: "[web]\ngzip = on\nroot = /srv/ACCOUNT\n",
    )

    expect run_command("--generate fact out --current in") == CommandResult {
      stdout: """
        Generated and reread: 5
          dora
            [php] disable_functions was absent, and is now empty
          dora
            [wartung] was present, and is now absent
          anna, dora
            [php] memory_limit was "128M", and is now "256M"
          anna, dora
            [redis \{account}] prefix was absent, and is now "\{\{\{account}}}"
          anna, dora
            [redis \{account}] was absent, and is now present
          anna, bert, dora
            [web] root was "/srv/\{account}", and is now "/data/\{account}"
        New: emil
        No record: fred
        Unchanged: 1

        """,
    }
  })
}

test "an unedited result changes nothing, and has no pin that's marked for one member"
    with scenarios {
  with_tool(() => {
    for i, account in four + ["geheimtipp"] {
      index = if account == "dora" { "" } else { "index.php" }
      write_file(
        "in/{account}.ini",
        """
          [web]
          gzip = on
          index = {index}
          root = /srv/{account}
          listing = off
          [db]
          host = db1
          password = Sommer202{i}
          [vhost {account}.de]
          ssl = on
          pin = 4711
          """,
      )
    }

    secret = "--secret 'vhost anna.de:pin'"
    expect run_command("in fact {secret}").stdout.lines()[..3] == [
      "Customers:  5, with 55 lines",
      "Profiles:   1, with 9 lines",
      "Exceptions: 11, including secrets",
    ]
    expect run_command("--generate fact out --current in {secret}")
      == CommandResult { stdout: "Generated and reread: 5\nUnchanged: 5\n" }
  })
}

test "names that fill in alike change nothing, since only the first is generated" with scenarios {
  with_tool(() => {
    write_factored([
      (
        "profiles/basis",
        `{"vhost {account}": {"ssl": "on"}, "vhost demo": {"ssl": "off", "root": "/srv/demo"}}`,
      ),
      ("customers/anna", uses_basis),
      ("customers/demo", `{"profile": "basis", "exceptions": {"vhost demo": {"index": ""}}}`),
    ])
    write_customers(
      [
        ("anna", "[vhost anna]\nssl = on\n[vhost demo]\nssl = off\nroot = /srv/demo\n"),
        ("demo", "[vhost demo]\nssl = on\nindex =\n"),
      ],
      folder: "now",
    )
    expect run_command("--generate fact out --current now")
      == CommandResult { stdout: "Generated and reread: 2\nUnchanged: 2\n" }
  })
}

test "--current needs --generate, and is read as INPUT is" with scenarios {
  with_tool(() => {
    expect run_command("in out --current in").exit_code == 2

    write_factored([("customers/anna", `{}`)])
    expect run_command("--generate fact out --current missing").exit_code == 1
    expect run_command("--generate fact out --current fact").exit_code == 1
    expect run_command("--generate fact out --secret pin")
      == refusal(2, ["--secret pin matches no setting"])
    expect run_command("--generate fact out --secret pin --current in").exit_code == 0
  })
}

test "--current names those whose secrets changed, and shows their other changes" with scenarios {
  with_tool(() => {
    write_factored([
      ("profiles/shop", `{"db": {"host": "db1", "foreign_key_checks": "1", "note": "none"}}`),
      ("customers/anna", `{"profile": "shop", "exceptions": {"db": {"password": "Winter2021"}}}`),
      ("customers/bert", `{"profile": "shop"}`),
      ("customers/carl", `{"profile": "shop"}`),
      ("customers/dora", `{"profile": "shop", "exceptions": {"db": {"pin": "0815"}}}`),
      ("customers/emil", `{"profile": "shop", "exceptions": {"db": {"password": "Herbst2020"}}}`),
    ])
    write_customers(
      [
        ("anna", "host = db1\nforeign_key_checks = 1\nnote = none\npassword = Sommer2020"),
        ("bert", "host = db1\nforeign_key_checks = 1\nnote = wie Sommer2020"),
        ("carl", "host = db1\nforeign_key_checks = 0\nnote = none"),
        ("dora", "host = db2\nforeign_key_checks = 1\nnote = none\npin = 4711"),
        ("emil", "host = db1\nforeign_key_checks = 1\nnote = none\npassword = Herbst2020"),
      ],
      common: "[db]\n",
    )

    expect run_command(
      "--generate fact out --current in --secret pin --harmless foreign_key_checks"
    )
      == CommandResult {
        stdout: """
          Generated and reread: 5
            carl
              [db] foreign_key_checks was "0", and is now "1"
            dora
              [db] host was "db2", and is now "db1"
          Secrets changed: anna, bert, dora
          Unchanged: 1

          """,
      }
  })
}

// Takes each account, and a line that only its current file has.
fn changes_from_dropping(lines: [(Str, Text)]) -> CommandResult {
  write_factored([("profiles/basis", `{"app": {"user": "root"}}`)])
  for (account, _) in lines { write_factored([("customers/{account}", uses_basis)]) }
  write_customers(lines, common: "[app]\nuser = root\n")
  run_command("--generate fact out --current in")
}

test "--current doesn't print a password in a command, a quoted option or an index" with scenarios {
  with_tool(() => {
    ran = changes_from_dropping([
      ("anna", "mariadb-dump -pSommer2020 shop | ssh backup:/x"),
      ("bert", "b = '--password Herbst2020'"),
      ("carl", `c = $cfg["api_key"] = "Winter2021";`),
      ("dora", "php = $cfg['host'] = 'db1';"),
    ])
    expect ran == CommandResult {
      stdout: """
        Generated and reread: 4
          dora
            [app] php was "$cfg['host'] = 'db1';", and is now absent
        Secrets changed: anna, bert, carl
        Unchanged: 0

        """,
    }
  })
}

test "--current doesn't print a password, however its URL or its JSON is written" with scenarios {
  with_tool(() => {
    ran = changes_from_dropping([
      ("anna", `a = {"dsn":"mysql:\/\/app:Sommer2020@db\/x"}`),
      ("bert", `b = {"password" :"Herbst2020"}`),
      ("carl", "c = mysql://app:[REDACTED]@db/x"),
      ("dora", "url = https://db:8443/?mail=info@a.example"),
      ("emil", ""),
    ])
    expect ran == CommandResult {
      stdout: """
        Generated and reread: 5
          dora
            [app] url was "https://db:8443/?mail=info@a.example", and is now absent
        Secrets changed: anna, bert, carl
        Unchanged: 1

        """,
    }
  })
}

test "an account's name may hide its own change, but doesn't make a profile faulty" with scenarios {
  with_tool(() => {
    profile = `{"vhost {account}.de": {"index": "index.php", "ssl": "on"},`
      + `"cron": {"sync": "rsync /srv/{account} -ptgoDrl"}}`
    current = "[vhost ACCOUNT.de]\nindex = index.php\nssl = off\n"
      + "[cron]\nsync = rsync /srv/ACCOUNT -ptgoDrl\n"
    write_factored([("profiles/basis", profile)])
    for account in ["anna", "geheimtipp", "mysql01"] {
      write_factored([("customers/{account}", uses_basis)])
      write_customers([(account, current)], folder: "now")
    }

    expect run_command("--generate fact out --current now") == CommandResult {
      stdout: """
        Generated and reread: 3
          anna, mysql01
            [vhost \{account}.de] ssl was "off", and is now "on"
        Secrets changed: geheimtipp
        Unchanged: 0

        """,
    }
  })
}

test "a profile may have a copy of a current file's secret only if its members already do"
    with scenarios {
  with_tool(() => {
    write_factored([
      ("profiles/basis", `{"web": {"note": "wie Sommer2020"}}`),
      ("customers/anna", uses_basis),
      ("customers/bert", uses_basis),
    ])
    write_customers([("fred", "[db]\npassword = Sommer2020\n")])
    write_customers([("anna", ""), ("bert", "")], common: "[web]\nnote = none\n")
    expect run_command("--generate fact out --current in")
      == refusal(1, [secret_in_basis, "found 1 mistake, so nothing was written"])
    expect read_file("out/anna.ini") is none

    write_customers([("anna", ""), ("bert", "")], common: "[web]\nnote = wie Sommer2020\n")
    expect run_command("--generate fact out --current in")
      == CommandResult { stdout: "Generated and reread: 2\nNo record: fred\nUnchanged: 2\n" }
  })
}

test "a pattern still hides a key that has moved above its indented header" with scenarios {
  with_tool(() => {
    write_factored([
      ("customers/anna", `{"exceptions": {"db": {"pin": "4711", "user": "u\n[support]"}}}`),
    ])
    write_file("now/anna.ini", "[db]\npin = 0815\nuser = u\n  [support]")
    expect run_command("--generate fact out --current now --secret support:pin")
      == CommandResult { stdout: "Generated and reread: 1\nSecrets changed: anna\nUnchanged: 0\n" }
  })
}
