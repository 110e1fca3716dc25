// Tries the ways to write a password inside a line on all that others may see.
import ./audit { Audit, Line }
import ./changes
import ./customer { Customer }
import ./factoring
import ./samples { customers_with, marking, parsed }
import ./secrets { Patterns }

// Neither the setting nor a copy of its password is shared, reported, printed as a change, or
// accepted in an edited profile.
fn expect_hidden(setting: Str, password: Str, patterns: Patterns = Patterns {}) {
  plain = parsed("[s]\na=1\nb=1")
  leaky = parsed("[s]\na=1\nb=1\n{setting}\nlogin=root/{password}")

  shared = factoring.factor(customers_with([leaky, leaky]), patterns).profiles
  expect shared.map(profile => copy profile.templates) == [plain]
  expect factoring.factor(customers_with([leaky, plain, plain]), patterns).report
    .contains("There are no rare deviations.")
  expect changes.compare(customers_with([leaky]), customers_with([plain]), patterns).write()
    == "Secrets changed: c0\nUnchanged: 0\n"

  // This account's name mustn't be taken for the reason why -p is a password.
  member = Customer { account: "mysql01", settings: leaky }
  known = Audit([member], [], patterns, _ => true)
  for key, value in leaky["s"] {
    line = Line { section: "s", key, value }
    expect known.refuses(line, [member.account]) == not plain["s"].has(key)
  }
}

table Argument | text: Str {
  nothing      | ""
  user         | "-u root"
  host         | "--host=db"
  spaced       | "--where id = 1"
  remote       | "backup:/x"
  remote_home  | "backup:"
}

table Password | text: Str {
  plain        | "Sommer2020"
  with_equals  | "Som=mer"
  with_colon   | "Som:mer"
  equals_first | "=Sommer"
  colon_first  | ":Sommer"
  equals_last  | "Somme="
  colon_last   | "Somme:"
}

test "a command's password is hidden wherever its line's first = or : falls" {
  (before, password, after) = (each(Argument.all), each(Password.all), each(Argument.all))
  option = each("-pSECRET", "-p'SECRET'", "--pin SECRET").replace("SECRET", password.text)
  command = "0 3 * * * mysqldump {before.text} {option} {after.text}"

  // configparser refuses a line with neither.
  line = if command.has('=') or command.has(':') { copy command } else { "{command} = daily" }
  expect_hidden(line, password.text, marking(["pin"]))
}

// Each ' stands for either quote, and each _ for spaces and tabs.
table Naming  | text: Str {
  option      | "tool_--NAME_SECRET_shop"
  in_quotes   | "'--NAME_SECRET'"
  in_call     | "run('--NAME_SECRET','--quick');"
  in_option   | "--args='-NAME_SECRET'"
  in_list     | "['--NAME',_'SECRET']"
  escaped     | `'--NAME_\'SECRET\''`
  index       | "$cfg['NAME']='SECRET';"
  last_index  | "$cfg['db']['NAME']_=_'SECRET';_$cfg['host']_=_'db';"
  first_index | "$cfg[_'NAME'_]['ftp'][]_=_'SECRET';"
  element     | "<NAME>\n_SECRET\n_</NAME>"
  late_start  | "<db><NAME_type='plain'>\n\n_SECRET</NAME></db>"
  late_end    | "<user>u</user><NAME>SECRET\n_</NAME>"
  broken_tags | "<NAME\n_type='plain'>SECRET</NAME\n_>"
}

test "a password is hidden under any marked name, however it's quoted and spaced" {
  value = each(Naming.all).text
    .replace("'", each("'", `"`))
    .replace("_", each(" ", "\t", " \t "))
    .replace("NAME", each("Passwort", "api_key", "pin"))
    .replace("SECRET", "Sommer2020")
  expect_hidden("x={each("", "u\n  ")}{value}", "Sommer2020", marking(["pin"]))
}

test "an option's password may itself have a quote before a dash, or a tab" {
  password = each("-Sommer20", "So'-mmer20", "So\tmmer20")
  expect_hidden("x=tool --password \"{password}\"", password)
}

table Syllable | text: Str {
  digits       | "7"
  slash        | "/"
  letters      | "Som"
  at_sign      | "@"
  colon        | ":"
  plus         | "+"
}

test "a URL's password is hidden however it begins, and whichever slashes are escaped" {
  password = "{each(Syllable.all).text}{each(Syllable.all).text}mer2020"
  slashes = "{each("/", `\/`)}{each("/", `\/`)}"
  url = "mysql:{slashes}" + "app:{password}@db/x?ssl".replace("/", each("/", `\/`))
  expect_hidden(each("URL", `x={"dsn":"URL"}`).replace("URL", url), password)
}

test "a quoted name's password is hidden, whatever spaces are around its colon" {
  colon = "{each("", " ", "\t", " \t ")}:{each("", " ", "\t")}"
  member = "'{each("Passwort", "pin")}'{colon}'Sommer2020'"
  setting = "x=\{'host'{colon}'db',{member}}".replace("'", each("'", `"`))
  expect_hidden(setting, "Sommer2020", marking(["pin"]))
}
