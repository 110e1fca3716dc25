// These tests run the real main, with the real configparser, on a simulated machine.
import server/scenarios {
  CommandResult, check_all_or_nothing, check_concurrent, read_file, run_command, write_file,
}
import ./ini { Ini }

const anna = "[web]\nroot = /srv/anna\nindex =\npin = 1234\n"
const bert = "[web]\nroot = /srv/bert\npin = 1234\n"

// What factoring into out prints. `shared` counts the profiles' lines, `own` the exceptions, and
// `named` those who differ from an expectation.
fn summary(
  customers: Int,
  lines: Int,
  shared: Int,
  own: Int,
  profiles: Int = 1,
  named: Int? = none,
) -> CommandResult {
  last_count = if named is some(count) { "\nUnexpected: {count}" } else { "" }
  CommandResult {
    stdout: """
      Customers:  {customers}, with {lines} lines
      Profiles:   {profiles}, with {shared} lines
      Exceptions: {own}, including secrets{last_count}
      Every file was regenerated and reread, and has its original settings.
      The report is in out/report.txt.

      """,
  }
}

// Takes each account, and what follows `common` in its file. ACCOUNT stands for its name.
fn write_customers(files: [(Str, Text)], common: Str = "", folder: Str = "in") {
  for (account, rest) in files {
    write_file("{folder}/{account}.ini", "{common}{rest}".replace("ACCOUNT", account))
  }
}

fn with_tool(scene: fn()) {
  scenarios.run(
    main,
    autostart: false,
    files: [("in/anna.ini", anna), ("in/bert.ini", bert)],
    scene,
  )
}

fn refusal(exit_code: Int, messages: [Str]) -> CommandResult {
  CommandResult { exit_code, stderr: messages.map(message => "inifactor: {message}\n").join("") }
}

fn without_spaces(path: Str) -> Text? { (try read_file(path)).words().list().join("") }

test "it writes profiles, exceptions and regenerated files" with scenarios {
  with_tool(() => {
    expect run_command("--secret web:pin in out")
      == summary(customers: 2, lines: 7, shared: 2, own: 3)
    expect without_spaces("out/profiles/profile-1.json") == `{"web":{"root":"/srv/{account}"}}`
    expect without_spaces("out/customers/anna.json")
      == `{"profile":"profile-1","encoding":"utf8","exceptions":{"web":{"index":"","pin":"1234"}}}`
    expect read_file("out/regenerated/bert.ini") == "{bert}\n"
  })
}

test "every ACCOUNT.ini is saved, however it's named" with scenarios {
  with_tool(() => {
    accounts = [
      "Anna", "anna.ini", "anna.json", ".", "..", "a b", "ü", "profile-1", "c:", ".git", "a\\b",
      "-a", "~",
    ]
    write_customers(accounts.map(account => (account, "[s]\nowner = {account}\n")))
    expect run_command("in out").exit_code == 0
    expect run_command("--generate out again").exit_code == 0
    for account in accounts {
      expect read_file("again/{account}.ini") == read_file("out/regenerated/{account}.ini")
      expect read_file("out/regenerated/{account}.ini") == "[s]\nowner = {account}\n\n"
      expect read_file("out/customers/{account}.json") is not none
    }
  })
}

// Where a secret is written, and how. SECRET stands for its text.
table Place             | text: Str {
  own_line              | "password = SECRET"
  indented              | "user = u\n  password = SECRET"
  by_pattern            | "user = u\n  pin: SECRET"
  in_value              | "dsn = host=db;pwd=SECRET"
  in_section            | "[Zugangsdaten]\nftp = SECRET"
  under_indented_header | "user = u\n  [Zugangsdaten]\nftp = SECRET"
}

table Spelling | text: Str {
  plain        | "SECRET"
  quoted       | `"SECRET"`
  commented    | "SECRET ; neu"
  both         | "'SECRET' # neu"
  continued    | "SECRET\n  port = 1"
}

data SecretUse { place: Place, spelling: Spelling, has_copy: Bool }

// Returns all that others may see of a run on four like files that share one secret.
fn visible_output(
  files: [SecretUse],
  secret: Str,
  folder: Str,
  expectations: [Str] = [],
) -> (CommandResult, List<Text?>) {
  write_file("{folder}/other.ini", "[db]\npin = 1")
  for i, file in files {
    url = if file.has_copy { "db://u:{secret.percent_encode()}@db" } else { "db://db" }
    setting = file.place.text.replace("SECRET", file.spelling.text).replace("SECRET", secret)
    write_file("{folder}/c{i}.ini", "[db]\na = 1\nb = 1\nc = 1\nurl = {url}\n{setting}")
  }

  options = expectations.map(text => " --expect {text.replace("SECRET", secret)}").join("")
  ran = run_command("--secret db:pin {folder} {folder}-out{options}")
  expect ran.exit_code == 0
  paths = ["report.txt", "profiles/profile-1.json", "profiles/profile-2.json"]
  (
    CommandResult { ..ran, stdout: ran.stdout.replace(folder, "") },
    paths.map(path => read_file("{folder}-out/{path}")),
  )
}

test "another secret changes nothing in the profiles, the report or what's printed" (
  files: [SecretUse; 4],
) with scenarios {
  with_tool(() => {
    expect visible_output(files, "Sommer2020", "first")
      == visible_output(files, "Xy/9921@äbc", "second")
  })
}

test "nor does it with --expect, even if that quotes the secret" (files: [SecretUse; 4])
    with scenarios {
  expectations: List<Str> = ["db:url=db://db", "db:url=/SECRET", "db:pin=SECRET"]
  with_tool(() => {
    expect visible_output(files, "Sommer2020", "first", expectations)
      == visible_output(files, "Xy/9921@äbc", "second", expectations)
  })
}

test "--rare sets what's reported" with scenarios {
  with_tool(() => {
    for i in 0..8 { write_file("many/c{i}.ini", "[s]\na=1\nb=1\ndebug={i < 2}") }
    expect run_command("many strict").exit_code == 0
    expect (read_file("strict/report.txt") else "").contains("There are no rare deviations.")
    expect run_command("many loose --rare 25").exit_code == 0
    expect (read_file("loose/report.txt") else "").contains(
      "c0, c1 (profile-1)\n    [s] debug is \"true\" (2 of 8)"
    )
    expect run_command("many out --rare 26").exit_code == 2
  })
}

// Runs the tool on files that all begin with the same [web]. Returns the summary's counts of lines
// and exceptions, and then the report's deviations.
fn factor_fleet(options: Str, accounts: [Str], rest_of: fn(Str) -> Text) -> List<Text> {
  web = "[web]\ngzip = on\nindex = index.php\ntimeout = 60\nlisting = off\n"
  write_customers(
    accounts.map(account => (account, rest_of(account))),
    common: web,
    folder: "fleet",
  )
  ran = run_command("fleet out {options}".trim())
  expect ran.exit_code == 0

  report = read_file("out/report.txt") else panic("there's no report")
  profile = read_file("out/profiles/profile-1.json") else panic("there's no profile")
  for secret in ["Sommer2020", "Herbst2020", "Winter2021", "Ostern2022"] {
    expect not report.contains(secret) and not profile.contains(secret)
  }

  deviations = report.lines()[3..].filter(line => line.starts_with("  "))
  (ran.stdout.lines()[1..3] + deviations).map(line => copy line.trim())
}

const four: List<Str> = ["anna", "bert", "carl", "dora"]

test "sections and keys with the account in their names are compared" with scenarios {
  with_tool(() => {
    found = factor_fleet("", four, account => """
      [vhost {account}.de]
      root = /srv/{account}
      ssl = {if account == "dora" { "off" } else { "on" }}
      [alias]
      info@{account}.de = {account}
      """)
    expect found == [
      "Profiles:   1, with 10 lines",
      "Exceptions: 1, including secrets",
      "dora (profile-1)",
      `[vhost {account}.de] ssl is "off" (1 of 4), but usually "on" (3)`,
    ]
    expect without_spaces("out/customers/dora.json")
      == `{"profile":"profile-1","encoding":"utf8","exceptions":{"vhostdora.de":{"ssl":"off"}}}`
  })
}

test "a section that everyone has is no deviation for the account that it's named like"
    with scenarios {
  with_tool(() => {
    expect factor_fleet(
      "",
      ["anna", "bert", "carl", "web"],
      account => "[vhost {account}]\nssl = on",
    ) == ["Profiles:   1, with 7 lines", "Exceptions: 0, including secrets"]
  })
}

test "two sections of a profile may fill in alike" with scenarios {
  with_tool(() => {
    found = factor_fleet("", ["anna", "bert", "carl", "demo"], account => {
      own = if account == "demo" { "" } else { "[vhost {account}]\nssl = on\n" }
      "{own}[vhost demo]\nssl = on"
    })

    expect found == ["Profiles:   1, with 9 lines", "Exceptions: 0, including secrets"]
  })
}

test "a name that's marked for just one account is neither shown nor called absent" with scenarios {
  with_tool(() => {
    found = factor_fleet("--secret *anna.de:pin", four + ["monkey", "geheimtipp"], account => {
      pin = if account == "anna" { "Sommer2020" } else { "off" }
      "[vhost {account}.de]\npin = {pin}\ninfo@{account}.de = on"
    })

    expect found == ["Profiles:   1, with 7 lines", "Exceptions: 6, including secrets"]
  })
}

// Each has the options, the rest of each file, the profile's lines and the exceptions.
const hidden_passwords: List<(Text, Text, Int, Int)> = [
  (
    "",
    "[DEFAULT]\nbase = Sommer2020\n[db]\nmaster = %(Base)s\npassword = %(master)s\nhost = db1",
    8,
    12,
  ),
  ("--secret DEFAULT:pin", "[DEFAULT]\npin = Sommer2020\n[db]\npin = Herbst2020\nhost = db1", 8, 8),
  (
    "",
    """
      [cron]
      dump = mysqldump -u root -pSommer2020 shop
      note = Passwort:Herbst2020
      ask = mysql -P3306 -p shop
      sync = ssh -p2222 backup
      setup = mkdir -p /srv/tmp
      owner = jockey:www-data
      """,
    10,
    8,
  ),
]

test "passwords that all have are exceptions, and the settings beside them are shared"
    with scenarios {
  (options, rest, lines, own) = hidden_passwords[each(0..hidden_passwords.size)]
  with_tool(() => {
    expect factor_fleet(options, four, _ => rest)
      == ["Profiles:   1, with {lines} lines", "Exceptions: {own}, including secrets"]
  })
}

test "a harmless key is compared, unless it's marked as secret" with scenarios {
  with_tool(() => {
    harmless = "--harmless Cache_Key --harmless my*:foreign_key_checks --harmless api_key"
    found = factor_fleet("{harmless} --secret mysql:api_key", four, account => """
      [cache]
      cache_key = domain
      [domain]
      ssl = {if account == "anna" { "off" } else { "on" }}
      [mysql]
      foreign_key_checks = {if account == "bert" { 0 } else { 1 }}
      api_key = Winter2021
      """)
    expect found == [
      "Profiles:   1, with 11 lines",
      "Exceptions: 6, including secrets",
      "anna (profile-1)",
      `[domain] ssl is "off" (1 of 4), but usually "on" (3)`,
      "bert (profile-1)",
      `[mysql] foreign_key_checks is "0" (1 of 4), but usually "1" (3)`,
    ]
  })
}

test "a harmless pattern with a wildcard in its key, or with no match, stops the run"
    with scenarios {
  with_tool(() => {
    for pattern in ["*_key", "p?n", "web:*"] {
      expect run_command("in out --harmless {pattern}") == refusal(2, [
        "--harmless {pattern} has a wildcard in its key, which could expose passwords",
      ])
    }

    for pattern in ["pni", "db:pin", "DEFAULT:pin"] {
      expect run_command("in out --harmless {pattern}")
        == refusal(2, ["--harmless {pattern} matches no setting"])
    }

    expect read_file("out/report.txt") is none
  })
}

test "every unreadable file is named, without its text, and nothing is written" with scenarios {
  with_tool(() => {
    write_file("in/carl.ini", "[db]\npassword hunter2\n")
    write_file("in/carl.ini.bak", "")
    write_file("in/dora.ini", "password = hunter2\n")
    expect run_command("in out") == refusal(1, [
      "carl.ini:2: expected a [section] or key = value",
      "skipped carl.ini.bak, which isn't named ACCOUNT.ini",
      "dora.ini:1: expected a [section] first",
      "couldn't read 2 files, so nothing was written",
    ])
    expect read_file("out/customers/anna.json") is none
  })
}

test "a UTF-8 file that was edited in Latin-1 is refused, and not garbled" with scenarios {
  with_tool(() => {
    write_file("in/carl.ini", concat(["; ge", [0xe4], "ndert\n[web]\nSchlüssel = Sommer2020\n"]))
    expect run_command("in out") == refusal(1, [
      "carl.ini:3: this line has UTF-8, but the file also has Windows-1252",
      "couldn't read 1 file, so nothing was written",
    ])
  })
}

test "a folder with no customers is refused" with scenarios {
  with_tool(() => {
    write_file("other/.ini", "")
    expect run_command("other out") == refusal(1, [
      "skipped .ini, which isn't named ACCOUNT.ini",
      "there are no .ini files in other",
    ])
    expect run_command("missing out") == refusal(1, [`"missing": no such file or folder`])
  })
}

test "a misspelled secret stops the run" with scenarios {
  with_tool(() => {
    expect run_command("in out --secret pni") == refusal(2, ["--secret pni matches no setting"])
    expect read_file("out/profiles/profile-1.json") is none
  })
}

test "a misspelled section stops the run, even if a file has [DEFAULT]" with scenarios {
  with_tool(() => {
    write_file("in/carl.ini", "[DEFAULT]\nort = Ulm\n[billing]\niban = DE0212030000\n")
    expect run_command("in out --secret biling:*")
      == refusal(2, ["--secret biling:* matches no setting"])
  })
}

test "a file that comes back changed exits with 4, and nothing is written" with scenarios {
  with_tool(() => {
    Ini.render.answer_next(anna.bytes)
    Ini.render.answer_next("{bert}index =\n".bytes)
    expect run_command("in out")
      == refusal(4, ["bert.ini wasn't regenerated exactly, so nothing was written"])
    expect read_file("out/regenerated/anna.ini") is none and read_file("out/report.txt") is none
  })
}

test "the output never replaces the originals" with scenarios {
  with_tool(() => {
    expect run_command("in in") == refusal(3, ["couldn't create in: it already exists"])
    expect read_file("in/anna.ini") == anna
  })
}

test "whatever fails, the output is whole or missing" with scenarios {
  with_tool(() => check_all_or_nothing("in out"))
}

test "two runs into one folder don't mix their files" with scenarios {
  with_tool(() => check_concurrent("in out", "in out --secret pin", busy: ["in progress"]))
}

// Takes each file's path in FACTORED, without .json.
fn write_factored(files: [(Str, Str)]) {
  for (path, text) in files { write_file("fact/{path}.json", text) }
}

const basis: (Str, Str) = ("profiles/basis", `{"web": {"root": "/srv/{account}"}}`)
const uses_basis = `{"profile": "basis"}`

test "--generate writes each record's profile, with its exceptions applied" with scenarios {
  with_tool(() => {
    write_factored([
      basis,
      ("customers/anna", uses_basis),
      (
        "customers/bert",
        `{"profile": "basis", "exceptions": {"web": {"root": null, "index": ""}}}`,
      ),
      ("customers/carl", `{"profile": "basis", "exceptions": {"web": null, "{account}": {}}}`),
    ])
    expect run_command("--generate fact out --rare 0")
      == CommandResult { stdout: "Generated and reread: 3\n" }
    expect read_file("out/anna.ini") == "[web]\nroot = /srv/anna\n\n"
    expect read_file("out/bert.ini") == "[web]\nindex = \n\n"
    expect read_file("out/carl.ini") == "[\{account}]\n\n"
  })
}

test "the profiles may be missing, but not the records, and other files are skipped"
    with scenarios {
  with_tool(() => {
    expect run_command("--generate in out")
      == refusal(1, [`"in/customers": no such file or folder`])

    write_file("fact/customers/anna.json~", "")
    skipped = "skipped customers/anna.json~, which isn't named ACCOUNT.json"
    expect run_command("--generate fact out") == refusal(1, [
      skipped,
      "there are no records in fact/customers",
      "found 1 mistake, so nothing was written",
    ])

    write_factored([("customers/anna", `{}`)])
    expect run_command("--generate fact out")
      == CommandResult { stdout: "Generated and reread: 1\n", stderr: "inifactor: {skipped}\n" }
    expect read_file("out/anna.ini") == ""
  })
}

test "every faulty profile and record is named, without its text" with scenarios {
  with_tool(() => {
    write_factored([
      basis,
      ("profiles/profi", `{"web": {"root": "/srv/{acount}"}}`),
      ("profiles/shop", `{"db": {"password": Sommer2020}}`),
      ("profiles/", ""),
      ("customers/anna", `{"profile": "gold"}`),
      ("customers/bert", uses_basis),
      ("customers/carl", `{"profil": "basis"}`),
      ("customers/dora", `{"profile": "shop"}`),
      ("customers/emil", `{"profile": "../profiles/basis"}`),
    ])
    expect run_command("--generate fact out") == refusal(1, [
      "skipped profiles/.json, which isn't named NAME.json",
      `profiles/profi.json:1: this has a blank other than {account}`,
      "profiles/shop.json:1: this isn't valid JSON",
      "customers/anna.json: the profile that it names is missing",
      "customers/carl.json:1: unknown field: expected profile, encoding or exceptions",
      "customers/emil.json: the profile that it names is missing",
      "found 5 mistakes, so nothing was written",
    ])
    expect read_file("out/bert.ini") is none
  })
}

test "a file that wouldn't be reread exactly exits with 4, and nothing is written" with scenarios {
  own = each(
    `{"konto": {"ort": "Łódź"}}`,
    `{"a": {"b=c": "d"}}`,
    `{"a": {"b": " c"}}`,
    `{"a": {"b\nc": ""}}`,
  )
  with_tool(() => {
    record = "\{\"profile\": \"basis\", \"encoding\": \"windows_1252\", \"exceptions\": {own}}"
    write_factored([
      basis,
      ("customers/anna", uses_basis),
      ("customers/bert", record),
      ("customers/carl", record),
    ])
    expect run_command("--generate fact out")
      == refusal(4, ["bert.ini, carl.ini wouldn't be reread exactly, so nothing was written"])
    expect read_file("out/anna.ini") is none
  })
}

test "generated files replace no folder, and are whole or missing" with scenarios {
  with_tool(() => {
    write_factored([basis, ("customers/anna", uses_basis), ("customers/bert", uses_basis)])
    expect run_command("--generate fact in")
      == refusal(3, ["couldn't create in: it already exists"])
    check_all_or_nothing("--generate fact out")
  })
}

test "--current needs --generate, and is read as INPUT is" with scenarios {
  with_tool(() => {
    expect run_command("in out --current in").exit_code == 2

    write_factored([("customers/anna", `{}`)])
    expect run_command("--generate fact out --current missing").exit_code == 1
    expect run_command("--generate fact out --current fact").exit_code == 1
    expect run_command("--generate fact out --secret pin")
      == refusal(2, ["--secret pin matches no setting"])
    expect run_command("--generate fact out --secret pin --current in").exit_code == 0
  })
}

test "an unedited result changes nothing, and has no pin that's marked for one member"
    with scenarios {
  with_tool(() => {
    for i, account in four + ["geheimtipp"] {
      index = if account == "dora" { "" } else { "index.php" }
      write_file(
        "in/{account}.ini",
        """
          [web]
          gzip = on
          index = {index}
          root = /srv/{account}
          listing = off
          [db]
          host = db1
          password = Sommer202{i}
          [vhost {account}.de]
          ssl = on
          pin = 4711
          """,
      )
    }

    secret = "--secret 'vhost anna.de:pin'"
    expect run_command("in fact {secret}").stdout.lines()[..3] == [
      "Customers:  5, with 55 lines",
      "Profiles:   1, with 9 lines",
      "Exceptions: 11, including secrets",
    ]
    expect run_command("--generate fact out --current in {secret}")
      == CommandResult { stdout: "Generated and reread: 5\nUnchanged: 5\n" }
  })
}

test "--current shows each change once, with those of the fewest customers first" with scenarios {
  with_tool(() => {
    write_factored([
      (
        "profiles/basis",
        `{"web": {"gzip": "on", "root": "/data/{account}"},`
          + `"php": {"memory_limit": "256M", "disable_functions": ""},`
          + `"redis {account}": {"prefix": "{{{account}}}"}}`,
      ),
      ("customers/anna", `{"profile": "basis", "encoding": "utf8", "exceptions": {}}`),
      (
        "customers/bert",
        `{"profile": "basis", "exceptions": {"php": {"memory_limit": "512M"}, "redis bert": null}}`,
      ),
      ("customers/carl", `{"exceptions": {"mail": {"quota": "2G"}}}`),
      ("customers/dora", uses_basis),
      ("customers/emil", uses_basis),
    ])
    write_file("in/carl.ini", "[mail]\nquota = 2G\n")
    write_customers(
      [
        ("anna", "[php]\nmemory_limit = 128M\ndisable_functions = \n"),
        ("bert", "[php]\nmemory_limit = 512M\ndisable_functions = \n"),
        ("dora", "[php]\nmemory_limit = 128M\n[wartung]\n"),
        ("fred", ""),
      ],
      common: "[web]\ngzip = on\nroot = /srv/ACCOUNT\n",
    )

    expect run_command("--generate fact out --current in") == CommandResult {
      stdout: """
        Generated and reread: 5
          dora
            [php] disable_functions was absent, and is now empty
          dora
            [wartung] was present, and is now absent
          anna, dora
            [php] memory_limit was "128M", and is now "256M"
          anna, dora
            [redis \{account}] prefix was absent, and is now "\{\{\{account}}}"
          anna, dora
            [redis \{account}] was absent, and is now present
          anna, bert, dora
            [web] root was "/srv/\{account}", and is now "/data/\{account}"
        New: emil
        No record: fred
        Unchanged: 1

        """,
    }
  })
}

test "--current names those whose secrets changed, and shows their other changes" with scenarios {
  with_tool(() => {
    write_factored([
      ("profiles/shop", `{"db": {"host": "db1", "foreign_key_checks": "1", "note": "none"}}`),
      ("customers/anna", `{"profile": "shop", "exceptions": {"db": {"password": "Winter2021"}}}`),
      ("customers/bert", `{"profile": "shop"}`),
      ("customers/carl", `{"profile": "shop"}`),
      ("customers/dora", `{"profile": "shop", "exceptions": {"db": {"pin": "0815"}}}`),
      ("customers/emil", `{"profile": "shop", "exceptions": {"db": {"password": "Herbst2020"}}}`),
    ])
    write_customers(
      [
        ("anna", "host = db1\nforeign_key_checks = 1\nnote = none\npassword = Sommer2020"),
        ("bert", "host = db1\nforeign_key_checks = 1\nnote = wie Sommer2020"),
        ("carl", "host = db1\nforeign_key_checks = 0\nnote = none"),
        ("dora", "host = db2\nforeign_key_checks = 1\nnote = none\npin = 4711"),
        ("emil", "host = db1\nforeign_key_checks = 1\nnote = none\npassword = Herbst2020"),
      ],
      common: "[db]\n",
    )

    expect run_command(
      "--generate fact out --current in --secret pin --harmless foreign_key_checks"
    )
      == CommandResult {
        stdout: """
          Generated and reread: 5
            carl
              [db] foreign_key_checks was "0", and is now "1"
            dora
              [db] host was "db2", and is now "db1"
          Secrets changed: anna, bert, dora
          Unchanged: 1

          """,
      }
  })
}

test "a profile with a copy of a secret is named, even beside an unreadable current file"
    with scenarios {
  with_tool(() => {
    write_factored([
      ("profiles/basis", `{"web": {"root": "/srv/{account}", "note": "wie Sommer2020"}}`),
      ("customers/anna", uses_basis),
      ("customers/bert", `{"exceptions": {"db": {"password": "Sommer2020"}}}`),
    ])
    mistake = "profiles/basis.json:1: this is a secret or holds one, which belongs in a customer's exceptions"
    expect run_command("--generate fact out")
      == refusal(1, [mistake, "found 1 mistake, so nothing was written"])

    write_file("in/carl.ini", "password = Sommer2020")
    expect run_command("--generate fact out --current in") == refusal(1, [
      "carl.ini:1: expected a [section] first",
      mistake,
      "couldn't read 1 file, so nothing was written",
    ])
    expect read_file("out/anna.ini") is none
  })
}

test "--harmless may be needed for a profile that nobody uses" with scenarios {
  with_tool(() => {
    write_factored([("profiles/shop", `{"db": {"cache_key": "domain"}}`), ("customers/anna", `{}`)])
    expect run_command("--generate fact out").exit_code == 1
    expect run_command("--generate fact out --harmless cache_key").exit_code == 0
  })
}

test "a pattern still hides a key that has moved above its indented header" with scenarios {
  with_tool(() => {
    write_factored([
      ("customers/anna", `{"exceptions": {"db": {"pin": "4711", "user": "u\n[support]"}}}`),
    ])
    write_file("now/anna.ini", "[db]\npin = 0815\nuser = u\n  [support]")
    expect run_command("--generate fact out --current now --secret support:pin")
      == CommandResult { stdout: "Generated and reread: 1\nSecrets changed: anna\nUnchanged: 0\n" }
  })
}

// Settings that are secret for some accounts, in some orders, or beside some others.
table Tricky    | text: Str {
  plain         | "index = index.php"
  same_value    | "start = index.php"
  path          | "root = /srv/ACCOUNT/\{x}"
  named_key     | "info@ACCOUNT.de = postmaster"
  command       | "sync = rsync ACCOUNT -ptgoDrl"
  pin           | "pin = 4711"
  inner_pin     | "dsn = host=db;pin=4711"
  secret_header | "user = u\n  [Zugangsdaten]"
  named_header  | "owner = u\n  [support]"
  reference     | "password = %(base)s"
  base          | "base = 0815"
  other_account | "token = sommer"
  harmless      | "cache_key = domain"
}

test "an unedited result is accepted, and gives its regenerated files" (
  common: List<Tricky>,
  files: [(List<Tricky>, List<Tricky>, Tricky?); 5],
) with scenarios {
  accounts = ["anna", "sommer", "monkey", "mysql01", "geheimtipp"]
  with_tool(() => {
    var customers = List<Customer>()
    for i, (first, last, dropped) in files {
      lines =
        Set.of(first + common + last).keys().filter(line => line != dropped).map(line => line.text)
      text =
        "[s]\na=1\nb=1\nc=1\n[vhost ACCOUNT]\n{lines.join("\n")}".replace("ACCOUNT", accounts[i])
      write_file("fleet/{accounts[i]}.ini", text)
      customers.push(Customer.parse(accounts[i], text))
    }

    var options = ""
    for pattern in ["*anna:pin", "support:index"] {
      if secrets.marks_anything(pattern, customers) { options.add(" --secret {pattern}") }
    }

    if secrets.calls_anything_harmless("*m*:cache_key", customers) {
      options.add(" --harmless *m*:cache_key")
    }

    expect run_command("fleet fact{options}").exit_code == 0
    for i, current in ["", " --current fleet", " --current fact/regenerated"] {
      expect run_command("--generate fact out{i}{options}{current}") == CommandResult {
        stdout: "Generated and reread: 5\n{if i == 0 { "" } else { "Unchanged: 5\n" }}",
      }

      for account in accounts {
        expect read_file("out{i}/{account}.ini") == read_file("fact/regenerated/{account}.ini")
      }
    }
  })
}

const hosted = """
  [web]
  gzip = on
  root = /srv/ACCOUNT
  log = \{ACCOUNT}
  [php]
  version = 8.1
  display_errors = Off
  prepend =
  [vhost ACCOUNT.de:443]
  ssl = on
  opts = mode=fast:1
  """

// Returns what's between the report's empty lines.
fn report_parts(folder: Str) -> List<Text> {
  report = read_file("{folder}/report.txt") else panic("there's no report")
  report.split_text("\n\n").map(part => copy part)
}

test "--expect names everyone who differs, however many they are" with scenarios {
  with_tool(() => {
    on = hosted.replace("Off", "On")
    write_customers([
      ("anna", on),
      ("bert", on),
      ("carl", hosted),
      ("dora", hosted.replace("display_errors = Off", "")),
      ("emil", hosted.replace("Off", "")),
    ])
    expect run_command("in out --expect php:display_errors=Off")
      == summary(customers: 5, lines: 54, shared: 10, own: 4, named: 4)
    expect report_parts("out")[2..] == [
      """
        Unexpected settings
          dora
            [php] display_errors is absent, but should be "Off"
          emil
            [php] display_errors is empty, but should be "Off"
          anna, bert
            [php] display_errors is "On", but should be "Off"
        """,
      "Secret settings weren't compared.\n",
    ]
  })
}

test "--expect says so if nobody differs" with scenarios {
  with_tool(() => {
    write_customers([("anna", hosted), ("bert", hosted), ("carl", hosted)])
    expect run_command(
      `in out --expect 'web:root=/srv/{account}' --expect 'web:log={{{account}}}'`
        + ` --expect 'vhost {account}.de:443:opts=mode=fast:1' --expect php:prepend=`
    ) == summary(customers: 3, lines: 33, shared: 11, own: 0, named: 0)
    expect report_parts("out")[2] == "Every setting is as expected."
  })
}

test "a customer is counted once, and so is a repeated --expect" with scenarios {
  with_tool(() => {
    write_customers([
      ("anna", hosted),
      ("bert", hosted.replace("/srv/ACCOUNT", "/srv/anna").replace("Off", "On")),
      ("carl", hosted.replace("prepend =", "")),
      ("dora", hosted.replace("Off", "off")),
    ])
    off = "--expect php:display_errors=Off"
    expect run_command(
      "in out {off} --expect 'web:root=/srv/\{account}' --expect php:prepend= {off}"
    ) == summary(customers: 4, lines: 43, shared: 10, own: 6, named: 3)
    expect report_parts("out")[2] == """
      Unexpected settings
        bert
          [php] display_errors is "On", but should be "Off"
        dora
          [php] display_errors is "off", but should be "Off"
        bert
          [web] root is "/srv/anna", but should be "/srv/\{account}"
        carl
          [php] prepend is absent, but should be empty
      """
  })
}

test "--expect checks those with no profile, and inherits nothing from [DEFAULT]" with scenarios {
  with_tool(() => {
    on = hosted.replace("Off", "On")
    write_customers([
      ("anna", on),
      ("bert", on),
      ("carl", "[DEFAULT]\ndisplay_errors = Off\n[php]\n"),
      ("dora", "[mail]\nquota = 2G\n"),
      ("emil", hosted),
    ])
    expect run_command("in out --expect php:display_errors=Off")
      == summary(customers: 5, lines: 38, shared: 11, own: 4, named: 4)
    expect report_parts("out")[2] == """
      Unexpected settings
        anna, bert
          [php] display_errors is "On", but should be "Off"
        carl, dora
          [php] display_errors is absent, but should be "Off"
      """
  })
}

test "a malformed or misspelled --expect stops the run, and isn't quoted" with scenarios {
  with_tool(() => {
    write_customers([("anna", hosted)])
    for (option, reason) in [
      ("php:display_error=Off", "names a key that no customer has in that section"),
      ("web:display_errors=Off", "names a key that no customer has in that section"),
      ("display_errors=Off", "isn't SECTION:KEY=VALUE, in which only VALUE may be empty"),
      (`php:display_errors={acount}`, `has a lone brace, or a blank other than {account}`),
    ] {
      expect run_command("in out --expect web:gzip=on --expect '{option}'")
        == refusal(2, ["--expect number 2 {reason}"])
    }

    expect read_file("out/report.txt") is none
  })
}

test "--expect can't come with --generate" with scenarios {
  with_tool(() => {
    write_factored([("customers/anna", `{"exceptions": {"php": {"display_errors": "Off"}}}`)])
    ran = run_command("--generate fact out --expect php:display_errors=Off")
    expect ran.exit_code == 2 and ran.stdout == ""
    expect ran.stderr.contains("--expect can't be used with --generate")
    expect read_file("out/anna.ini") is none
  })
}

test "a cron line's password isn't shared, though it comes before the first = or :" with scenarios {
  with_tool(() => {
    found = factor_fleet("", four[..3], _ => """
      [cron]
      0 3 * * * mysqldump -u root -pSommer2020 --host=db shop
      mysqldump -u root -pHerbst2020 shop | ssh backup:/x
      0 4 * * * mysqlcheck -p -P3306 --host=db2 blog
      login = root/Sommer2020
      """)
    expect found == ["Profiles:   1, with 7 lines", "Exceptions: 9, including secrets"]
  })
}

test "nor is it accepted in an edited profile" with scenarios {
  with_tool(() => {
    write_factored([
      (
        "profiles/basis",
        `{"cron": {"0 3 * * * mysqldump -u root -pSommer2020 --host": "db shop"}}`,
      ),
      ("customers/anna", uses_basis),
    ])
    expect run_command("--generate fact out") == refusal(1, [
      "profiles/basis.json:1: this is a secret or holds one, which belongs in a customer's exceptions",
      "found 1 mistake, so nothing was written",
    ])
  })
}

test "a named password isn't shared for a quote, a tab, an index or a line break" with scenarios {
  with_tool(() => {
    found = factor_fleet("", four[..3], _ => """
      [app]
      args = "--password Sommer2020"
      run = tool\t--token\tHerbst2020
      php = $cfg['password'] = 'Winter2021';
      xml = <password>
        Ostern2022
        </password>
      opts = "--user root"
      login = root/Sommer2020
      """)
    expect found == ["Profiles:   1, with 7 lines", "Exceptions: 15, including secrets"]
  })
}

// Takes each account, and a line that only its current file has.
fn changes_from_dropping(lines: [(Str, Text)]) -> CommandResult {
  write_factored([("profiles/basis", `{"app": {"user": "root"}}`)])
  for (account, _) in lines { write_factored([("customers/{account}", uses_basis)]) }
  write_customers(lines, common: "[app]\nuser = root\n")
  run_command("--generate fact out --current in")
}

test "nor is it printed as a change" with scenarios {
  with_tool(() => {
    ran = changes_from_dropping([
      ("anna", "mariadb-dump -pSommer2020 shop | ssh backup:/x"),
      ("bert", "b = '--password Herbst2020'"),
      ("carl", `c = $cfg["api_key"] = "Winter2021";`),
      ("dora", "php = $cfg['host'] = 'db1';"),
    ])
    expect ran == CommandResult {
      stdout: """
        Generated and reread: 4
          dora
            [app] php was "$cfg['host'] = 'db1';", and is now absent
        Secrets changed: anna, bert, carl
        Unchanged: 0

        """,
    }
  })
}

test "a password isn't printed for how its URL or its JSON is written" with scenarios {
  with_tool(() => {
    ran = changes_from_dropping([
      ("anna", `a = {"dsn":"mysql:\/\/app:Sommer2020@db\/x"}`),
      ("bert", `b = {"password" :"Herbst2020"}`),
      ("carl", "c = mysql://app:[REDACTED]@db/x"),
      ("dora", "url = https://db:8443/?mail=info@a.example"),
      ("emil", ""),
    ])
    expect ran == CommandResult {
      stdout: """
        Generated and reread: 5
          dora
            [app] url was "https://db:8443/?mail=info@a.example", and is now absent
        Secrets changed: anna, bert, carl
        Unchanged: 1

        """,
    }
  })
}

test "--expect doesn't show a new password to those who lack its key" with scenarios {
  with_tool(() => {
    common = "[web]\ngzip = on\nindex = index.php\ntimeout = 60\nlisting = off\n[db]\npassword = %(master)s"
    write_customers([
      ("anna", "{common}\nmaster = AltesPw123\n[mail]\nnote = x\n  [support]\npin = AltePin321"),
      ("bert", "{common}\n[mail]"),
    ])
    expect run_command(
      "in out --secret support:pin --expect db:master=NeuesPw456 --expect mail:pin=NeuePin789"
    ) == summary(customers: 2, lines: 19, shared: 7, own: 5, named: 2)
    expect report_parts("out")[2] == """
      Unexpected settings
        anna, bert
          --expect number 1 isn't met, and involves a secret
        anna, bert
          --expect number 2 isn't met, and involves a secret
      """
  })
}

test "nor does it show one that another expectation or a customer repeats" with scenarios {
  with_tool(() => {
    write_file(
      "one/anna.ini",
      "[db]\npassword = AltesPw123\nlogin = root/AltesPw123\nnote = bald NeuesPw456\n",
    )
    expect run_command(
      "one out --expect db:login=root/NeuesPw456 --expect db:password=NeuesPw456"
        + " --expect db:note=none"
    ) == summary(customers: 1, lines: 4, shared: 0, own: 3, profiles: 0, named: 1)
    expect report_parts("out")[2] == """
      Unexpected settings
        anna
          --expect number 1 isn't met, and involves a secret
        anna
          --expect number 2 isn't met, and involves a secret
        anna
          [db] note holds a secret, but should be "none"
      """
  })
}

test "a section isn't called absent because its name has someone's password" with scenarios {
  with_tool(() => {
    found = factor_fleet("", four + ["emil", "fred", "mueller"], account => {
      vhost = if account == "fred" { "" } else { "[vhost {account}.de]\nssl = on\n" }
      "{vhost}[db]\npassword = mueller"
    })

    expect found == [
      "Profiles:   1, with 8 lines",
      "Exceptions: 8, including secrets",
      "fred (profile-1)",
      `[vhost {account}.de] is absent (1 of 6), but usually present (5)`,
    ]
  })
}
