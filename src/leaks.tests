// Tries the ways to write or copy a password on all that others may see.
import ./audit { Audit }
import ./changes
import ./customer { Customer }
import ./factoring
import ./lines { Line }
import ./patterns { Patterns }
import ./samples { customers_with, marking, parsed }

// Each is how many customers have a secret, and how many lack it. What most have would be shared,
// and what one has would be reported.
const mixes: List<(Int, Int)> = [(2, 0), (4, 0), (3, 2), (1, 2), (1, 3)]

// Takes the lines that end a file. None of them is shared, reported or printed as a change, and an
// edited profile is refused for each setting that they add to its first section.
fn expect_hidden(lines: Str, patterns: Patterns = Patterns {}) {
  plain = parsed("[s]\na=1\nb=1")
  leaky = parsed("[s]\na=1\nb=1\n{lines}")
  for (having, lacking) in mixes {
    files = List.filled(having, leaky) + List.filled(lacking, plain)
    factored = factoring.factor(customers_with(files), patterns)
    expect factored.profiles.map(profile => copy profile.templates) == [plain]
    expect factored.report.contains("There are no rare deviations.")
  }

  expect changes.compare(customers_with([leaky]), customers_with([plain]), patterns).write()
    == "Secrets changed: c0\nUnchanged: 0\n"

  // This account's name mustn't be taken for the reason why -p is a password.
  member = Customer { account: "mysql01", settings: leaky }
  known = Audit([member], [], patterns, _ => true)
  for key, value in leaky["s"] {
    line = Line.setting("s", key, value)
    expect known.refuses(line, [member.account]) == not plain["s"].has(key)
  }
}

fn expect_hidden_with_copy(setting: Str, password: Str, patterns: Patterns = Patterns {}) {
  expect_hidden("{setting}\nlogin=root/{password}", patterns)
}

test "a password is hidden despite a slight change in its name" {
  key = each("pass_old", "pass[]", "db[pass]", "PW-FTP", "dbPassNeu", "api_keys", "Paßwort")
  expect_hidden("{key}=Sommer2020")
}

// Each is a secret's setting, and a copy of that secret in another.
const copies: List<(Text, Text)> = [
  (`password="Sommer2020"`, "url=mysql://u:Sommer2020@db"),
  ("password=Sommer2020 ; neu", "url=mysql://u:Sommer2020@db"),
  ("password=Sommer2020;neu", "note=Sommer2020"),
  ("password=Sommer2020#neu", "note=Sommer2020"),
  ("password=Sommer2020\tneu", "note=Sommer2020"),
  ("password=Sommer2020 // neu", "note=Sommer2020"),
  ("password=Sommer2020 (neu)", "note=Sommer2020"),
  ("password=So;m,m#er ; neu", "note=So;m,m#er"),
  ("password=So;m,m#er # neu", "note=So;m,m#er"),
  ("password='So ;mmer' ; neu", "note=So ;mmer"),
  (`password="So\"mmer"`, `note=So"mmer`),
  ("password=Sommer2020\n  host=db", "note=Sommer2020"),
  ("password=\n  Winter2019\n  Sommer2020", "note=Sommer2020"),
  ("tokens='Winter2019', 'Sommer2020' ; neu", "note=Sommer2020"),
  ("tokens=Winter2019,Sommer2020 # neu", "note=Sommer2020"),
  ("user=u\n  password = 'Sommer2020' ; neu", "note=Sommer2020"),
  ("password=Som@mer/20", "url=mysql://u:[REDACTED]@db"),
  ("password=Som%%mer", "note=Som%mer"),
  ("password=4711", "url=mysql://u:4711@db"),
  ("token=Sommer2020", "Sommer2020=admin"),
  ("password=Sommer2020", "note=sommer2020"),
  ("password=Sommer2020", "header=Basic dTpTb21tZXIyMDIw"),
  ("password=Sommer 2020", "url=https://db/?p=Sommer+2020"),
]

test "a secret's copy is hidden, however either of them is written" {
  (secret, copied) = copies[each(0..copies.size)]
  expect_hidden("{secret}\n{copied}")
}

test "a section whose name holds a secret is hidden" {
  lines = each(
    "password=Sommer2020\n[ftp Sommer2020]\nx=1",
    "[ftp://u:Sommer2020@db]\nx=1",
    "note=Sommer2020\n[ftp pw=Sommer2020]",
    "[token Sommer2020]",
  )
  expect_hidden(lines)
}

// Each is a secret inside a value, under no marked key of its own.
const nested: List<Text> = [
  "mysql://u:[REDACTED]@db",
  "mysqldump --password [REDACTED] shop",
  `{'pwd':'[REDACTED]'}`,
  "['password' => '[REDACTED]']",
  "<password>[REDACTED]</password>",
  "Server=db;Password=[REDACTED];Port=1",
]

test "a password inside a value is hidden, and so is its copy" {
  expect_hidden("x={nested[each(0..nested.size)]}\nnote=[REDACTED]")
}

test "a password after mysql's -p, or after a bare colon, is hidden" {
  expect_hidden(each("x=mysqldump -u root -pSommer2020 shop", "x=Passwort:Herbst2020"))
}

table Argument | text: Str {
  nothing      | ""
  user         | "-u root"
  host         | "--host=db"
  spaced       | "--where id = 1"
  remote       | "backup:/x"
  remote_home  | "backup:"
}

table Password | text: Str {
  plain        | "Sommer2020"
  with_equals  | "Som=mer"
  with_colon   | "Som:mer"
  equals_first | "=Sommer"
  colon_first  | ":Sommer"
  equals_last  | "Somme="
  colon_last   | "Somme:"
}

test "a command's password is hidden wherever its line's first = or : falls" {
  (before, password, after) = (each(Argument.all), each(Password.all), each(Argument.all))
  option = each("-pSECRET", "-p'SECRET'", "--pin SECRET").replace("SECRET", password.text)
  command = "0 3 * * * mysqldump {before.text} {option} {after.text}"

  // configparser refuses a line with neither.
  line = if command.has('=') or command.has(':') { copy command } else { "{command} = daily" }
  expect_hidden_with_copy(line, password.text, marking(["pin"]))
}

// Each ' stands for either quote, and each _ for spaces and tabs.
table Naming  | text: Str {
  option      | "tool_--NAME_SECRET_shop"
  in_quotes   | "'--NAME_SECRET'"
  in_call     | "run('--NAME_SECRET','--quick');"
  in_option   | "--args='-NAME_SECRET'"
  in_list     | "['--NAME',_'SECRET']"
  escaped     | `'--NAME_\'SECRET\''`
  index       | "$cfg['NAME']='SECRET';"
  last_index  | "$cfg['db']['NAME']_=_'SECRET';_$cfg['host']_=_'db';"
  first_index | "$cfg[_'NAME'_]['ftp'][]_=_'SECRET';"
  element     | "<NAME>\n_SECRET\n_</NAME>"
  late_start  | "<db><NAME_type='plain'>\n\n_SECRET</NAME></db>"
  late_end    | "<user>u</user><NAME>SECRET\n_</NAME>"
  broken_tags | "<NAME\n_type='plain'>SECRET</NAME\n_>"
}

test "a password is hidden under any marked name, however it's quoted and spaced" {
  value = each(Naming.all).text
    .replace("'", each("'", `"`))
    .replace("_", each(" ", "\t", " \t "))
    .replace("NAME", each("Passwort", "api_key", "pin"))
    .replace("SECRET", "Sommer2020")
  expect_hidden_with_copy("x={each("", "u\n  ")}{value}", "Sommer2020", marking(["pin"]))
}

test "an option's password may itself have a quote before a dash, or a tab" {
  password = each("-Sommer20", "So'-mmer20", "So\tmmer20")
  expect_hidden_with_copy("x=tool --password \"{password}\"", password)
}

table Syllable | text: Str {
  digits       | "7"
  slash        | "/"
  letters      | "Som"
  at_sign      | "@"
  colon        | ":"
  plus         | "+"
}

test "a URL's password is hidden however it begins, and whichever slashes are escaped" {
  password = "{each(Syllable.all).text}{each(Syllable.all).text}mer2020"
  slashes = "{each("/", `\/`)}{each("/", `\/`)}"
  url = "mysql:{slashes}" + "app:{password}@db/x?ssl".replace("/", each("/", `\/`))
  expect_hidden_with_copy(each("URL", `x={"dsn":"URL"}`).replace("URL", url), password)
}

test "a quoted name's password is hidden, whatever spaces are around its colon" {
  colon = "{each("", " ", "\t", " \t ")}:{each("", " ", "\t")}"
  member = "'{each("Passwort", "pin")}'{colon}'Sommer2020'"
  setting = "x=\{'host'{colon}'db',{member}}".replace("'", each("'", `"`))
  expect_hidden_with_copy(setting, "Sommer2020", marking(["pin"]))
}
