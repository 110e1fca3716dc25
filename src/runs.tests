// Helpers for main.tests and main_*.tests, which run the real main, with the real configparser, on
// a simulated machine.
import server/scenarios { CommandResult, read_file, run_command, write_file }
import ./main

pub const anna = "[web]\nroot = /srv/anna\nindex =\npin = 1234\n"
pub const bert = "[web]\nroot = /srv/bert\npin = 1234\n"

pub const four: List<Str> = ["anna", "bert", "carl", "dora"]

// The machine starts with anna's and bert's files in the folder in.
pub fn with_tool(scene: fn()) {
  scenarios.run(
    main.main,
    autostart: false,
    files: [("in/anna.ini", anna), ("in/bert.ini", bert)],
    scene,
  )
}

// Takes each account, and what follows `common` in its file. ACCOUNT stands for its name.
pub fn write_customers(files: [(Str, Text)], common: Str = "", folder: Str = "in") {
  for (account, rest) in files {
    write_file("{folder}/{account}.ini", "{common}{rest}".replace("ACCOUNT", account))
  }
}

// Takes each file's path in FACTORED, without .json.
pub fn write_factored(files: [(Str, Str)]) {
  for (path, text) in files { write_file("fact/{path}.json", text) }
}

pub const basis: (Str, Str) = ("profiles/basis", `{"web": {"root": "/srv/{account}"}}`)
pub const uses_basis = `{"profile": "basis"}`

pub const secret_in_basis =
  "profiles/basis.json:1: this is a secret or holds one, which belongs in a customer's exceptions"

// What factoring into out prints. `shared` counts the profiles' lines, `own` the exceptions, and
// `named` those who differ from an expectation.
pub fn summary(
  customers: Int,
  lines: Int,
  shared: Int,
  own: Int,
  profiles: Int = 1,
  named: Int? = none,
) -> CommandResult {
  last_count = if named is some(count) { "\nUnexpected: {count}" } else { "" }
  CommandResult {
    stdout: """
      Customers:  {customers}, with {lines} lines
      Profiles:   {profiles}, with {shared} lines
      Exceptions: {own}, including secrets{last_count}
      Every file was regenerated and reread, and has its original settings.
      The report is in out/report.txt.

      """,
  }
}

pub fn refusal(exit_code: Int, messages: [Str]) -> CommandResult {
  CommandResult { exit_code, stderr: messages.map(message => "inifactor: {message}\n").join("") }
}

// Runs the tool on files that all begin with the same [web]. Returns the summary's counts of lines
// and exceptions, and then the report's deviations.
pub fn factor_fleet(options: Str, accounts: [Str], rest_of: fn(Str) -> Text) -> List<Text> {
  web = "[web]\ngzip = on\nindex = index.php\ntimeout = 60\nlisting = off\n"
  write_customers(
    accounts.map(account => (account, rest_of(account))),
    common: web,
    folder: "fleet",
  )
  ran = run_command("fleet out {options}".trim())
  expect ran.exit_code == 0

  report = read_file("out/report.txt") else panic("there's no report")
  profile = read_file("out/profiles/profile-1.json") else panic("there's no profile")
  for secret in ["Sommer2020", "Herbst2020", "Winter2021", "Ostern2022"] {
    expect not report.contains(secret) and not profile.contains(secret)
  }

  deviations = report.lines()[3..].filter(line => line.starts_with("  "))
  (ran.stdout.lines()[1..3] + deviations).map(line => copy line.trim())
}
