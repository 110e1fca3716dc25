// Whole runs with --expect.
import server/scenarios { read_file, run_command, write_file }
import ./runs { four, refusal, summary, with_tool, write_customers, write_factored }

const hosted = """
  [web]
  gzip = on
  root = /srv/ACCOUNT
  log = \{ACCOUNT}
  [php]
  version = 8.1
  display_errors = Off
  prepend =
  [vhost ACCOUNT.de:443]
  ssl = on
  opts = mode=fast:1
  """

// Returns what's between the report's empty lines.
fn report_parts(folder: Str) -> List<Text> {
  report = read_file("{folder}/report.txt") else panic("there's no report")
  report.split_text("\n\n").map(part => copy part)
}

test "--expect names everyone who differs, however many they are" with scenarios {
  with_tool(() => {
    on = hosted.replace("Off", "On")
    write_customers([
      ("anna", on),
      ("bert", on),
      ("carl", hosted),
      ("dora", hosted.replace("display_errors = Off", "")),
      ("emil", hosted.replace("Off", "")),
    ])
    expect run_command("in out --expect php:display_errors=Off")
      == summary(customers: 5, lines: 54, shared: 10, own: 4, named: 4)
    expect report_parts("out")[2..] == [
      """
        Unexpected settings
          dora
            [php] display_errors is absent, but should be "Off"
          emil
            [php] display_errors is empty, but should be "Off"
          anna, bert
            [php] display_errors is "On", but should be "Off"
        """,
      "Secret settings weren't compared.\n",
    ]
  })
}

test "--expect names all who differ alike in one entry, even if they're most of a profile"
    with scenarios {
  with_tool(() => {
    common = "[web]\ngzip = on\nroot = /srv/ACCOUNT\nindex = index.php\n[php]\nversion = 8.1\n"
    differing = four + ["emil", "fred"]
    write_customers(differing.map(account => (account, copy "display_errors = On\n")), common)
    write_customers([("gerd", "display_errors = Off\n")], common)
    expect run_command("in out --expect web:gzip=on --expect php:display_errors=Off")
      == summary(customers: 7, lines: 49, shared: 7, own: 1, named: 6)
    expect report_parts("out")[2] == """
      Unexpected settings
        anna, bert, carl, dora, emil, fred
          [php] display_errors is "On", but should be "Off"
      """
  })
}

test "--expect says so if nobody differs" with scenarios {
  with_tool(() => {
    write_customers([("anna", hosted), ("bert", hosted), ("carl", hosted)])
    expect run_command(
      `in out --expect 'web:root=/srv/{account}' --expect 'web:log={{{account}}}'`
        + ` --expect 'vhost {account}.de:443:opts=mode=fast:1' --expect php:prepend=`
    ) == summary(customers: 3, lines: 33, shared: 11, own: 0, named: 0)
    expect report_parts("out")[2] == "Every setting is as expected."
  })
}

test "a customer is counted once, and so is a repeated --expect" with scenarios {
  with_tool(() => {
    write_customers([
      ("anna", hosted),
      ("bert", hosted.replace("/srv/ACCOUNT", "/srv/anna").replace("Off", "On")),
      ("carl", hosted.replace("prepend =", "")),
      ("dora", hosted.replace("Off", "off")),
    ])
    off = "--expect php:display_errors=Off"
    expect run_command(
      "in out {off} --expect 'web:root=/srv/\{account}' --expect php:prepend= {off}"
    ) == summary(customers: 4, lines: 43, shared: 10, own: 6, named: 3)
    expect report_parts("out")[2] == """
      Unexpected settings
        bert
          [php] display_errors is "On", but should be "Off"
        dora
          [php] display_errors is "off", but should be "Off"
        bert
          [web] root is "/srv/anna", but should be "/srv/\{account}"
        carl
          [php] prepend is absent, but should be empty
      """
  })
}

test "--expect checks those with no profile, and inherits nothing from [DEFAULT]" with scenarios {
  with_tool(() => {
    on = hosted.replace("Off", "On")
    write_customers([
      ("anna", on),
      ("bert", on),
      ("carl", "[DEFAULT]\ndisplay_errors = Off\n[php]\n"),
      ("dora", "[mail]\nquota = 2G\n"),
      ("emil", hosted),
    ])
    expect run_command("in out --expect php:display_errors=Off")
      == summary(customers: 5, lines: 38, shared: 11, own: 4, named: 4)
    expect report_parts("out")[2] == """
      Unexpected settings
        anna, bert
          [php] display_errors is "On", but should be "Off"
        carl, dora
          [php] display_errors is absent, but should be "Off"
      """
  })
}

test "--expect doesn't show a new password to those who lack its key" with scenarios {
  with_tool(() => {
    common = "[web]\ngzip = on\nindex = index.php\ntimeout = 60\nlisting = off\n[db]\npassword = %(master)s"
    write_customers([
      ("anna", "{common}\nmaster = AltesPw123\n[mail]\nnote = x\n  [support]\npin = AltePin321"),
      ("bert", "{common}\n[mail]"),
    ])
    expect run_command(
      "in out --secret support:pin --expect db:master=NeuesPw456 --expect mail:pin=NeuePin789"
    ) == summary(customers: 2, lines: 19, shared: 7, own: 5, named: 2)
    expect report_parts("out")[2] == """
      Unexpected settings
        anna, bert
          --expect number 1 isn't met, and involves a secret
        anna, bert
          --expect number 2 isn't met, and involves a secret
      """
  })
}

test "--expect doesn't show a new password that another expectation or a customer repeats"
    with scenarios {
  with_tool(() => {
    write_file(
      "one/anna.ini",
      "[db]\npassword = AltesPw123\nlogin = root/AltesPw123\nnote = bald NeuesPw456\n",
    )
    expect run_command(
      "one out --expect db:login=root/NeuesPw456 --expect db:password=NeuesPw456"
        + " --expect db:note=none"
    ) == summary(customers: 1, lines: 4, shared: 0, own: 3, profiles: 0, named: 1)
    expect report_parts("out")[2] == """
      Unexpected settings
        anna
          --expect number 1 isn't met, and involves a secret
        anna
          --expect number 2 isn't met, and involves a secret
        anna
          [db] note holds a secret, but should be "none"
      """
  })
}

test "a malformed or misspelled --expect stops the run, and isn't quoted" with scenarios {
  with_tool(() => {
    write_customers([("anna", hosted)])
    for (option, reason) in [
      ("php:display_error=Off", "names a key that no customer has in that section"),
      ("web:display_errors=Off", "names a key that no customer has in that section"),
      ("display_errors=Off", "isn't SECTION:KEY=VALUE, in which only VALUE may be empty"),
      (`php:display_errors={acount}`, `has a lone brace, or a blank other than {account}`),
    ] {
      expect run_command("in out --expect web:gzip=on --expect '{option}'")
        == refusal(2, ["--expect number 2 {reason}"])
    }

    expect read_file("out/report.txt") is none
  })
}

test "--expect can't come with --generate" with scenarios {
  with_tool(() => {
    write_factored([("customers/anna", `{"exceptions": {"php": {"display_errors": "Off"}}}`)])
    ran = run_command("--generate fact out --expect php:display_errors=Off")
    expect ran.exit_code == 2 and ran.stdout == ""
    expect ran.stderr.contains("--expect can't be used with --generate")
    expect read_file("out/anna.ini") is none
  })
}
