import json
import ./samples { marking, parsed }

// Takes a profile, its members' exceptions and any current files, each in the form of an INI file.
fn is_refused(
  profile: Str,
  members: [(Str, Str)],
  patterns: Patterns = Patterns {},
  current: [(Str, Str)] = [],
) -> Bool {
  var shared = Listing {}, own = Listing {}
  shared.files["basis"] = json.encode(parsed(profile)).into_bytes()
  for (account, text) in members {
    own.files[account] =
      concat([`{"profile":"basis","exceptions":`, json.encode(parsed(text)), `}`])
  }

  factored = Factored.parse(shared, own)
  expect factored.mistakes.is_empty()
  installed = current.map(((account, text)) => Customer.parse(account, text))
  not factored.shared_secrets(factored.customers(), installed, patterns).is_empty()
}

test "a profile with a marked setting is refused, even if it's unused" {
  line = each(
    "password=",
    "\{account}_pw=1",
    "pin=1",
    "url=db://u:x@db",
    "user=u\n  pin=1",
    "x=mysql -p1",
    "[Zugangsdaten]",
    "[ftp pw=1]",
    "user=u\n  [Zugangsdaten]\n  ftp=1",
  )
  members: List<(Str, Str)> = [("anna", ""), ("bert", "")]
  expect is_refused("[db]\n{line}", members[..each(0..3)], marking(["db:pin"]))
}

test "a profile with a copy of a secret is refused, whatever its owner is called" {
  line = each("note=wie Sommer2020", "SOMMER2020=1", "[Sommer2020]", "auth=dTpTb21tZXIyMDIw")
  secret = each(
    "password='Sommer2020'",
    "x=db://u:Sommer2020@db",
    "x=mysql -pSommer2020",
    "pwd=%(b)s\nb=Sommer2020",
  )
  owner = each("anna", "pass", "p", "geheimtipp", "mysql01")
  expect is_refused("[db]\n{line}", [
    (owner, "[vhost {owner}]\n{secret}"),
    ("bert", ""),
    ("carl", ""),
  ])
}

test "a blank that would spell out a password is a copy" {
  expect is_refused("[db]\nstart=\{account}-2020!", [
    ("anna", "[db]\npw=anna-2020!"),
    ("bert", ""),
    ("carl", ""),
  ])
}

test "an account's name doesn't make a profile faulty, except through --secret" {
  profile = """
    [vhost ACCOUNT.de]
    index = index.php
    [alias]
    info@ACCOUNT.de = postmaster
    sync = rsync /srv/ACCOUNT -ptgoDrl
    """.replace("ACCOUNT", `{account}`)
  account = each("geheimtipp", "monkey", "mysql01", "sommer2020", "token")
  own = "[db]\npassword=Sommer2020\n[mail {account}]\nto=postmaster"
  members: List<(Str, Str)> = [(account, own[..]), ("bert", ""), ("carl", "")]
  expect not is_refused(profile, members[..each(1, 3)], current: members[..each(0, 1)])
  expect is_refused(profile, members, marking(["vhost {account}.de:index"]))
}

test "a key that --harmless reaches for most members may be shared" {
  profile = "[vhost \{account}]\ncache_key=domain"
  members: List<(Str, Str)> = [("k1", ""), ("k2", "")]
  expect not is_refused(profile, members, Patterns(harmless: ["vhost k*:cache_key"]))
  expect is_refused(profile, members, Patterns(harmless: ["vhost k1:cache_key"]))
  expect is_refused(profile, members, Patterns(secret: ["cache_key"], harmless: ["cache_key"]))
}

test "a key that passwords refer to is refused, unless factoring would have shared it" {
  members: List<(Str, Str)> = [("anna", "[db]\npassword=%(base)s"), ("bert", ""), ("carl", "")]
  expect is_refused("[DEFAULT]\nbase=Sommer2020", members)
  expect is_refused("[DEFAULT]\nbase=4711", members[..2])
  expect not is_refused("[DEFAULT]\nbase=4711", members)
}

test "a current file's secret may not be spread, but doesn't condemn what the members have" {
  profile = "[web]\nindex=index.php"
  members: List<(Str, Str)> = [("anna", ""), ("bert", "")]
  fred: (Str, Str) = ("fred", "[db]\npassword=index.php")
  expect is_refused(profile, members, current: [fred, ("anna", profile), ("bert", "")])
  expect not is_refused(profile, members, current: [fred, ("anna", profile), ("bert", profile)])
}
