# Reviews

Bugs 4, 5, 8 and 9 are open. Bugs 1, 2, 3, 6 and 7 are fixed, and so is the gap "A section that's there can be
called absent". The owner has accepted that `--expect` on a password tells the reader who shares it.

## 2027-01-08, at e8f7bbb (after `--expect`)

### What was tried
- 1,500 random fleets with odd accounts, braces, names that fill in alike and values of several lines, against
  a Python model of `--expect`. Who's named, the entries, their order and the count all agreed. Nothing else in
  the output changed, every regenerated file had its settings, and `--generate` gave it again byte for byte.
- Secrets in expectations, in wrong command lines, behind references and inside values.
- Files and records cut short, odd JSON, encodings, links, a pipe, an output that exists or is inside the
  input, the program on its own output, and up to 2,000 files.

No setting was lost in any of them.

### Bugs, worst first
**1. The report prints the new password of a setting that it calls secret.** anna.ini has `[db]` with
`password = %(master)s` and `master = AltesPw123`. bert.ini is the same, without `master`.
With `--expect db:master=NeuesPw456`, the report has:

    anna
      --expect number 1 isn't met, and involves a secret
    bert
      [db] master is absent, but should be "NeuesPw456"

It shouldn't have `NeuesPw456`. README.md says that a reference marks `master`, and SPEC.md keeps marked settings
out of the report. bert's entry gives away what anna's hides. It's hidden only once someone has the new password.
The same happens with `--secret support:pin --expect web:pin=NeuesPw456`, if anna's `pin` is under an indented
`[support]` in `[web]`, and bert has none.

**2. The report prints a password that one expectation marks and another repeats.** anna.ini has `[db]` with
`password = AltesPw123` and `login = root/AltesPw123`. Run with
`--expect db:password=NeuesPw456 --expect db:login=root/NeuesPw456`. The first entry is hidden, but the second is
`[db] login holds a secret, but should be "root/NeuesPw456"`. Both should be hidden: the same command line gives
that text as a marked setting's value, and NOTES.md hides an expectation that holds a secret.

**3. Some passwords in URLs and in JSON are shared and printed.** Give one of five like customers one of these
in `[db]`, and the others `conf = none`:

    conf = {"dsn":"mysql:\/\/app:Xk29fjq77@db\/x"}
    conf = mysql://app:[REDACTED]@db/x
    conf = {"password" :"Xk29fjq77"}

NOTES.md treats a URL with a password, and a marked setting inside a value, as secret, and README.md lists none of
these as a gap. Each is printed whole in the report, and by `--generate --current` once the exception is removed.
If all five have one of the URLs, it's in the profile. The first is how PHP's `json_encode` writes any URL. The
second has a password that begins with digits and a slash, as base64 may. With plain slashes, or the password
`a/Xk29fjq77`, they're hidden.

**4. A file name in Latin-1 puts a wrong character in a generated file, with no warning.** anna.ini and
`m\374ller.ini` (the name that test/run.sh uses) both have `[web]` with `port = 80`. Factor them, add
`"log": "/log/{account}"` to the profile, and run `--generate`. It should write `/log/müller`, or refuse the name.
It exits with 0, and writes the bytes F4 8F BB BC (U+10FEFC) in place of the ü. And if that file has
`root = /srv/m\374ller`, the very bytes of its name, `--expect 'web:root=/srv/{account}'` names it, with
`root is "/srv/müller", but should be "/srv/{account}"`. It meets that, so rule 12 says that it shouldn't be named.

**5. Keys that each belong to one customer take minutes.** Customer N, `kundeNNN`, has 100 shared settings, and
`[aliases]` with lines `boxI@domainN.de = kundeNNN`. 900 files with 100 aliases each take 45 s, and with 300 they
take 97 s. 2,000 files with 100 take 198 s. Seconds would do: the 900 take 10 s and 20 s if the domain is
`kundeNNN.de`.

### Named gaps, for the owner to decide
Each was seen, and each is as README.md or NOTES.md says.
- **Common ways to write a password get into profiles** unless `--secret` marks them: `curl -u app:PW`,
  `app:PW@tcp(db:3306)/x`, `https://TOKEN@host/x`, `Authorization: Bearer TOKEN`, `Passwort:` before a tab, and
  `-pPW` on the line after `mysqldump \`. So does the key `m` behind `password = ${db:m}`, which is configparser's
  other kind of reference.
- **So do some copies of a known password:** one of 5 bytes, `Ab&amp;cd123` for `Ab&cd123`, and one of the
  password in `host=db;password=Xk29=fjq77`.
- **A profile can hold one member's short secret.** If all five have `pin = 47110`, and only emil has
  `password = %(pin)s`, emil's profile has that pin.
- **One domain's name can hide another customer's forgotten fix.** anna has `[vhost geheimtipp.de]` with
  `backend = localhost`, which makes `localhost` a secret everywhere. emil's `[db] host = test-db`, where the
  other four have `localhost`, then gives `There are no rare deviations.` Only the count of values left out hints at it.
- **A Latin-1 comment garbles UTF-8 that Windows-1252 lacks.** `name = Şahin` is read as `Åžahin`, so it's reported
  as a deviation, fails `--expect`, and shows as changed against its own regenerated file.
- **`--expect` on a password tells the reader who shares it.** That's the open question in NOTES.md.

## 2027-01-08, at 3b5f709 (a second look at the same code)

### What was tried
- `--generate --current` on 1,500 random fleets with edited profiles and records, against a Python model. The
  files, each printed change and the count of unchanged customers all agreed.
- Rule 9 on 2,295 random fleets with secrets, references, indented headers, `--secret` and `--harmless`. Each
  unedited result was accepted, and nobody had changed.
- The report on 12 fleets of 600, each file copied from an earlier one. Every fix that just one customer had was
  reported. Also small profiles beside large ones, accounts named like a section or a value, and `--rare`.
- Passwords in keys and in commands, odd file names and characters, three runs into one output, and a run that's
  killed while it saves. Large inputs: a value of 15 MB, files of 50,000 keys, and 900 files with certificates or
  with lists of 2,000 lines. None took over 15 s.

No setting was lost in any of them.

### Bugs, worst first
The numbers go on from the review above. Each file below also has ten other settings, which are its plan's.

**6. A `mysql -p` password is shared and printed if the line's first `=` or `:` comes after it.** Put one of these
in `[cron]`:

    0 3 * * * mysqldump -u root -pSommer2020 --host=db shop
    mysqldump -u root -pSommer2020 shop | ssh backup:/x

It should be hidden: NOTES.md marks `-pSECRET` after `mysql` "on the same line of the file, which includes the key".
If five like customers have the line, `Sommer2020` is in their profile. If one has it, it's in the report, and
`--generate --current` prints it once the exception is removed. `--generate` also accepts a profile to which the
first line was added. With `--host=db` before `-p`, it's hidden.

**7. A quote, a tab or a line break lets a named password through.** These are other forms than bug 3's:

    args = "--password Sommer2020"
    args = tool<TAB>--password Sommer2020
    conf = $cfg['password'] = 'Sommer2020';
    conf = <password>
      Sommer2020
      </password>

Each should be hidden: NOTES.md treats a marked setting inside a value as secret, and names `--password …` and
`<password>…</password>`. Each of the four reaches the profile, the report and `--current` as in bug 6, and is
accepted in an edited profile. Without its quotes, the first is refused there.

**8. Another plan's files can give a customer a false deviation, and hide its real one.** k0 to k7 have one plan,
and each has a section named after its account, such as `[k0]`, with `ssl = on`. Six others have a second plan with
`[shop]` and `ssl = on`, but one of them is the account `shop`, and has `ssl = off`. The report should have
`[shop] ssl is "off" (1 of 6)`, since the other five show that the name is there by chance. It only has this,
though all six have that section:

    shop (profile-2)
      [{account}] is present (1 of 6), but usually absent (5)

Values go wrong too. If k0 to k7 were left with `log = /log/anna`, and anna and four others on the second plan each
have their own `/log/ACCOUNT`, then anna, who has no exceptions, is reported with
`log is "/log/anna" (1 of 5), but usually "/log/{account}" (4)`. NOTES.md does let the template that fits the most
customers win, but a customer with exactly its profile's settings doesn't deviate from it.

**9. The report lists one deviation twice, and gives its customer the wrong profile.** 200 customers have `[php]` with
`display_errors = Off`, `log_level = warn` and `cache = on`. dev0 to dev5 have `On`, `debug` and `off`. zora differs
from the 200 only by `On`, and her record names profile-1. She should be listed once, with that profile. The report has:

    zora (profile-1)
      [php] display_errors is "On" (1 of 201), but usually "Off" (200)
    …
    dev0, dev1, dev2, dev3, dev4, dev5, zora (profile-2, compared with profile-1)
      [php] display_errors is "On" (7 of 207), but usually "Off" (200)

Whoever mends profile-2 for those seven leaves zora's `On` in place.

### Named gaps, for the owner to decide
Each was seen, and each follows from README.md or NOTES.md.
- **Installing a generated file can unmark a secret.** Five customers' `[web]` has `port`, `note` with an indented
  `[support]`, and then `pin`, but emil lacks `port`. His regenerated file has `pin` above that header. Change his
  pin, and `--generate --current` on the regenerated files prints the old and the new one, despite
  `--secret support:pin`.
- **A result doesn't remember its `--secret` patterns.** If `--generate --current` is run without them, it prints
  a changed `[support] pin`, with no warning.
- **More copies of a known password get into profiles.** `login = root/Sommer2020` does, beside
  `password = „Sommer2020“`, `password = {PLAIN}Sommer2020`, `x = $(mysql -pSommer2020)` or
  `x = (Passwort:Sommer2020)`. So does JSON's `Fr\u00fchling20`, beside `password = Frühling20`.
- **A line that's commented out with `//` isn't marked by `--secret`.** With `--secret support:pin`, the report has
  `[support] //pin is "9988776"`.
- **A higher `--rare` can report less.** Of 100 customers, 71 have `memory_limit = 128M`, four other values have 7
  each, and one has `-1`. That one is reported by default, but `--rare 10` gives `There are no rare deviations.`
- **A fix that 2 of 600 have can go unreported.** If 35 have a larger `memory_limit`, they're taken for a plan, and
  two of them with `display_errors = On` aren't rare in it.
- **A section that's there can be called absent.** If others were left with `password = mueller`, mueller is reported
  with `[vhost {account}.de] is absent`, and the `ssl = off` in his `[vhost mueller.de]` isn't reported.
