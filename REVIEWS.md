# Reviews

## 2027-01-08, at e8f7bbb (after `--expect`)

### What was tried
- 1,500 random fleets with odd accounts, braces, names that fill in alike and values of several lines, against
  a Python model of `--expect`. Who's named, the entries, their order and the count all agreed. Nothing else in
  the output changed, every regenerated file had its settings, and `--generate` gave it again byte for byte.
- Secrets in expectations, in wrong command lines, behind references and inside values.
- Files and records cut short, odd JSON, encodings, links, a pipe, an output that exists or is inside the
  input, the program on its own output, and up to 2,000 files.

No setting was lost in any of them.

### Bugs, worst first
**1. The report prints the new password of a setting that it calls secret.** anna.ini has `[db]` with
`password = %(master)s` and `master = AltesPw123`. bert.ini is the same, without `master`.
With `--expect db:master=NeuesPw456`, the report has:

    anna
      --expect number 1 isn't met, and involves a secret
    bert
      [db] master is absent, but should be "NeuesPw456"

It shouldn't have `NeuesPw456`. README.md says that a reference marks `master`, and SPEC.md keeps marked settings
out of the report. bert's entry gives away what anna's hides. It's hidden only once someone has the new password.
The same happens with `--secret support:pin --expect web:pin=NeuesPw456`, if anna's `pin` is under an indented
`[support]` in `[web]`, and bert has none.

**2. The report prints a password that one expectation marks and another repeats.** anna.ini has `[db]` with
`password = AltesPw123` and `login = root/AltesPw123`. Run with
`--expect db:password=NeuesPw456 --expect db:login=root/NeuesPw456`. The first entry is hidden, but the second is
`[db] login holds a secret, but should be "root/NeuesPw456"`. Both should be hidden: the same command line gives
that text as a marked setting's value, and NOTES.md hides an expectation that holds a secret.

**3. Some passwords in URLs and in JSON are shared and printed.** Give one of five like customers one of these
in `[db]`, and the others `conf = none`:

    conf = {"dsn":"mysql:\/\/app:Xk29fjq77@db\/x"}
    conf = mysql://app:[REDACTED]@db/x
    conf = {"password" :"Xk29fjq77"}

NOTES.md treats a URL with a password, and a marked setting inside a value, as secret, and README.md lists none of
these as a gap. Each is printed whole in the report, and by `--generate --current` once the exception is removed.
If all five have one of the URLs, it's in the profile. The first is how PHP's `json_encode` writes any URL. The
second has a password that begins with digits and a slash, as base64 may. With plain slashes, or the password
`a/Xk29fjq77`, they're hidden.

**4. A file name in Latin-1 puts a wrong character in a generated file, with no warning.** anna.ini and
`m\374ller.ini` (the name that test/run.sh uses) both have `[web]` with `port = 80`. Factor them, add
`"log": "/log/{account}"` to the profile, and run `--generate`. It should write `/log/müller`, or refuse the name.
It exits with 0, and writes the bytes F4 8F BB BC (U+10FEFC) in place of the ü. And if that file has
`root = /srv/m\374ller`, the very bytes of its name, `--expect 'web:root=/srv/{account}'` names it, with
`root is "/srv/müller", but should be "/srv/{account}"`. It meets that, so rule 12 says that it shouldn't be named.

**5. Keys that each belong to one customer take minutes.** Customer N, `kundeNNN`, has 100 shared settings, and
`[aliases]` with lines `boxI@domainN.de = kundeNNN`. 900 files with 100 aliases each take 45 s, and with 300 they
take 97 s. 2,000 files with 100 take 198 s. Seconds would do: the 900 take 10 s and 20 s if the domain is
`kundeNNN.de`.

### Named gaps, for the owner to decide
Each was seen, and each is as README.md or NOTES.md says.
- **Common ways to write a password get into profiles** unless `--secret` marks them: `curl -u app:PW`,
  `app:PW@tcp(db:3306)/x`, `https://TOKEN@host/x`, `Authorization: Bearer TOKEN`, `Passwort:` before a tab, and
  `-pPW` on the line after `mysqldump \`. So does the key `m` behind `password = ${db:m}`, which is configparser's
  other kind of reference.
- **So do some copies of a known password:** one of 5 bytes, `Ab&amp;cd123` for `Ab&cd123`, and one of the
  password in `host=db;password=Xk29=fjq77`.
- **A profile can hold one member's short secret.** If all five have `pin = 47110`, and only emil has
  `password = %(pin)s`, emil's profile has that pin.
- **One domain's name can hide another customer's forgotten fix.** anna has `[vhost geheimtipp.de]` with
  `backend = localhost`, which makes `localhost` a secret everywhere. emil's `[db] host = test-db`, where the
  other four have `localhost`, then gives `There are no rare deviations.` Only the count of values left out hints at it.
- **A Latin-1 comment garbles UTF-8 that Windows-1252 lacks.** `name = Şahin` is read as `Åžahin`, so it's reported
  as a deviation, fails `--expect`, and shows as changed against its own regenerated file.
- **`--expect` on a password tells the reader who shares it.** That's the open question in NOTES.md.
