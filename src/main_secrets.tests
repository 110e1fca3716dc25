// Whole runs that factor files with secrets, and with --secret and --harmless.
import server/scenarios { CommandResult, read_file, run_command, write_file }
import ./runs { factor_fleet, four, refusal, with_tool }

// Where a secret is written, and how. SECRET stands for its text.
table Position          | text: Str {
  own_line              | "password = SECRET"
  indented              | "user = u\n  password = SECRET"
  by_pattern            | "user = u\n  pin: SECRET"
  in_value              | "dsn = host=db;pwd=SECRET"
  in_section            | "[Zugangsdaten]\nftp = SECRET"
  under_indented_header | "user = u\n  [Zugangsdaten]\nftp = SECRET"
}

table Spelling | text: Str {
  plain        | "SECRET"
  quoted       | `"SECRET"`
  commented    | "SECRET ; neu"
  both         | "'SECRET' # neu"
  continued    | "SECRET\n  port = 1"
}

data SecretUse { position: Position, spelling: Spelling, has_copy: Bool }

// Returns all that others may see of a run on four like files that share one secret.
fn visible_output(
  files: [SecretUse],
  secret: Str,
  folder: Str,
  expectations: [Str] = [],
) -> (CommandResult, List<Text?>) {
  write_file("{folder}/other.ini", "[db]\npin = 1")
  for i, file in files {
    url = if file.has_copy { "db://u:{secret.percent_encode()}@db" } else { "db://db" }
    setting = file.position.text.replace("SECRET", file.spelling.text).replace("SECRET", secret)
    write_file("{folder}/c{i}.ini", "[db]\na = 1\nb = 1\nc = 1\nurl = {url}\n{setting}")
  }

  options = expectations.map(text => " --expect {text.replace("SECRET", secret)}").join("")
  ran = run_command("--secret db:pin {folder} {folder}-out{options}")
  expect ran.exit_code == 0
  paths = ["report.txt", "profiles/profile-1.json", "profiles/profile-2.json"]
  (
    CommandResult { ..ran, stdout: ran.stdout.replace(folder, "") },
    paths.map(path => read_file("{folder}-out/{path}")),
  )
}

test "another secret changes nothing in the profiles, the report or what's printed" (
  files: [SecretUse; 4],
) with scenarios {
  with_tool(() => {
    expect visible_output(files, "Sommer2020", "first")
      == visible_output(files, "Xy/9921@äbc", "second")
  })
}

test "another secret changes nothing that --expect shows, even if an expectation quotes it" (
  files: [SecretUse; 4],
) with scenarios {
  expectations: List<Str> = ["db:url=db://db", "db:url=/SECRET", "db:pin=SECRET"]
  with_tool(() => {
    expect visible_output(files, "Sommer2020", "first", expectations)
      == visible_output(files, "Xy/9921@äbc", "second", expectations)
  })
}

// Each has the options, the rest of each file, the profile's lines and the exceptions.
const hidden_passwords: List<(Text, Text, Int, Int)> = [
  (
    "",
    "[DEFAULT]\nbase = Sommer2020\n[db]\nmaster = %(Base)s\npassword = %(master)s\nhost = db1",
    8,
    12,
  ),
  ("--secret DEFAULT:pin", "[DEFAULT]\npin = Sommer2020\n[db]\npin = Herbst2020\nhost = db1", 8, 8),
  (
    "",
    """
      [cron]
      dump = mysqldump -u root -pSommer2020 shop
      note = Passwort:Herbst2020
      ask = mysql -P3306 -p shop
      sync = ssh -p2222 backup
      setup = mkdir -p /srv/tmp
      owner = jockey:www-data
      """,
    10,
    8,
  ),
]

test "passwords that all have are exceptions, and the settings beside them are shared"
    with scenarios {
  (options, rest, lines, own) = hidden_passwords[each(0..hidden_passwords.size)]
  with_tool(() => {
    expect factor_fleet(options, four, _ => rest)
      == ["Profiles:   1, with {lines} lines", "Exceptions: {own}, including secrets"]
  })
}

test "a cron line's password isn't shared, though it comes before the first = or :" with scenarios {
  with_tool(() => {
    found = factor_fleet("", four[..3], _ => """
      [cron]
      0 3 * * * mysqldump -u root -pSommer2020 --host=db shop
      mysqldump -u root -pHerbst2020 shop | ssh backup:/x
      0 4 * * * mysqlcheck -p -P3306 --host=db2 blog
      login = root/Sommer2020
      """)
    expect found == ["Profiles:   1, with 7 lines", "Exceptions: 9, including secrets"]
  })
}

test "a named password isn't shared, even with a quote, a tab, an index or a line break"
    with scenarios {
  with_tool(() => {
    found = factor_fleet("", four[..3], _ => """
      [app]
      args = "--password Sommer2020"
      run = tool\t--token\tHerbst2020
      php = $cfg['password'] = 'Winter2021';
      xml = <password>
        Ostern2022
        </password>
      opts = "--user root"
      login = root/Sommer2020
      """)
    expect found == ["Profiles:   1, with 7 lines", "Exceptions: 15, including secrets"]
  })
}

test "a name that's marked for just one account is neither shown nor called absent" with scenarios {
  with_tool(() => {
    found = factor_fleet("--secret *anna.de:pin", four + ["monkey", "geheimtipp"], account => {
      pin = if account == "anna" { "Sommer2020" } else { "off" }
      "[vhost {account}.de]\npin = {pin}\ninfo@{account}.de = on"
    })

    expect found == ["Profiles:   1, with 7 lines", "Exceptions: 6, including secrets"]
  })
}

test "a section isn't called absent because its name has someone's password" with scenarios {
  with_tool(() => {
    found = factor_fleet("", four + ["emil", "fred", "mueller"], account => {
      vhost = if account == "fred" { "" } else { "[vhost {account}.de]\nssl = on\n" }
      "{vhost}[db]\npassword = mueller"
    })

    expect found == [
      "Profiles:   1, with 8 lines",
      "Exceptions: 8, including secrets",
      "fred (profile-1)",
      `[vhost {account}.de] is absent (1 of 6), but usually present (5)`,
    ]
  })
}

test "a misspelled secret stops the run" with scenarios {
  with_tool(() => {
    expect run_command("in out --secret pni") == refusal(2, ["--secret pni matches no setting"])
    expect read_file("out/profiles/profile-1.json") is none
  })
}

test "a misspelled section stops the run, even if a file has [DEFAULT]" with scenarios {
  with_tool(() => {
    write_file("in/carl.ini", "[DEFAULT]\nort = Ulm\n[billing]\niban = DE0212030000\n")
    expect run_command("in out --secret biling:*")
      == refusal(2, ["--secret biling:* matches no setting"])
  })
}

test "a misspelled section stops the run, even if [DEFAULT] has the pattern's key" with scenarios {
  with_tool(() => {
    write_file("one/anna.ini", "[DEFAULT]\npin = Sommer2020\n[support]\npin = Herbst2020\n")
    expect run_command("one out --secret suport:pin")
      == refusal(2, ["--secret suport:pin matches no setting"])
    expect read_file("out/report.txt") is none
  })
}

test "a harmless key is compared, unless it's marked as secret" with scenarios {
  with_tool(() => {
    harmless = "--harmless Cache_Key --harmless my*:foreign_key_checks --harmless api_key"
    found = factor_fleet("{harmless} --secret mysql:api_key", four, account => """
      [cache]
      cache_key = domain
      [domain]
      ssl = {if account == "anna" { "off" } else { "on" }}
      [mysql]
      foreign_key_checks = {if account == "bert" { 0 } else { 1 }}
      api_key = Winter2021
      """)
    expect found == [
      "Profiles:   1, with 11 lines",
      "Exceptions: 6, including secrets",
      "anna (profile-1)",
      `[domain] ssl is "off" (1 of 4), but usually "on" (3)`,
      "bert (profile-1)",
      `[mysql] foreign_key_checks is "0" (1 of 4), but usually "1" (3)`,
    ]
  })
}

test "a harmless pattern with a wildcard in its key, or with no match, stops the run"
    with scenarios {
  with_tool(() => {
    for pattern in ["*_key", "p?n", "web:*"] {
      expect run_command("in out --harmless {pattern}") == refusal(2, [
        "--harmless {pattern} has a wildcard in its key, which could expose passwords",
      ])
    }

    for pattern in ["pni", "db:pin", "DEFAULT:pin"] {
      expect run_command("in out --harmless {pattern}")
        == refusal(2, ["--harmless {pattern} matches no setting"])
    }

    expect read_file("out/report.txt") is none
  })
}
