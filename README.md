# inifactor

inifactor is for a hosting company that has one INI file for each customer, each copied from some
earlier customer's. It finds the groups of customers whose settings are largely the same, and
reduces the files to a few shared profiles and a short list of exceptions for each customer. That's
called factoring. No setting is lost, and passwords are kept out of what's shared.

It also reports the rare settings that may be forgotten temporary fixes. Once you've edited the
profiles, it can generate the INI files from them and show what would change.

## Words used here

- An **account** is a customer's name, which is its file's name without `.ini`.
- A **profile** has the settings that most of a group of customers have.
- A **blank** is the text `{account}` in a profile. It's filled in with each customer's account, so
  that `/srv/fischer/www` and `/srv/weber/www` can be shared as `/srv/{account}/www`.
- A **record** is one customer's JSON file. It names the customer's profile, and lists its
  **exceptions**, which are the settings in which it differs from that profile.
- A **marked** setting is one that's treated as a secret. Built-in words in its name mark it, such
  as `password`, `Kennwort`, `token` or `api_key`, and you can mark others with `--secret`. A key
  that a marked value refers to with `%(name)s` is marked too.
- A **public** setting isn't marked, and has no copy of anyone's secret in it. Only public settings
  are shared or shown.
- An **indented header** is a `[section]` line with spaces before it. A person takes it for a new
  section, but Python's configparser, which reads the files, takes it for more of the value above.

## Factoring a folder

Build the program with `stet build`, which needs Python 3.11 or later and a C compiler. That writes
tmp/main and tmp/main.foreign, which have to stay together. The examples below use the four
customers in example/. Run them in order, from the top of the project.

    $ tmp/main example tmp/factored --secret support:pin
    Customers:  4, with 47 lines
    Profiles:   1, with 10 lines
    Exceptions: 10, including secrets
    Every file was regenerated and reread, and has its original settings.
    The report is in tmp/factored/report.txt.

The first folder has an ACCOUNT.ini for each customer, and is only read. The second has to be new,
and only you can read it. 900 files of 100 lines take about 3 seconds, and 4,000 take about 40.

**report.txt** lists the profiles, and then the deviations from what's usual, rarest first.

    $ cat tmp/factored/report.txt
    Profiles
      profile-1: fischer, mueller, schmidt, weber

    Rare deviations, which may be forgotten temporary fixes
      schmidt (profile-1)
        [php] memory_limit is "2048M" (1 of 4), but usually "128M" (3)
      weber (profile-1)
        [php] disable_functions is absent (1 of 4), but usually "exec,system" (3)

    Secret settings weren't compared.

A fix that was copied many times may get a profile of its own. If that's rare beside a similar
profile, its members are listed with `(profile-2, compared with profile-1)`.

**profiles/** has the profiles. A blank can be in a value, or in the name of a section or a key.
Other braces are doubled, as for Python's `str.format`.

    $ head -n 5 tmp/factored/profiles/profile-1.json
    {
      "web": {
        "root": "/srv/{account}/www",
        "admin": "info@{account}.example"
      },

**customers/** has the records, which is where the secrets are kept. The exceptions have no blanks,
and are a JSON merge patch (RFC 7396): `null` means absent, and `""` means empty.

    $ cat tmp/factored/customers/weber.json
    {
      "profile": "profile-1",
      "encoding": "utf8",
      "exceptions": {
        "php": {
          "disable_functions": null
        },
        "db": {
          "passwort": "beispiel-4"
        },
        "support": {
          "pin": "0000"
        }
      }
    }

**regenerated/** has each ACCOUNT.ini again, built from just its profile and its record. It has the
original's sections, keys and values, but not its comments, spacing or order.

| Option | Meaning |
|-|-|
| `--secret PATTERN` | This marks `KEY` or `SECTION:KEY`, in any case, with `*` and `?` as wildcards. `DEFAULT:KEY` marks the key in every section. It can be repeated. |
| `--harmless PATTERN` | This keeps the built-in words from marking `KEY` or `SECTION:KEY`, such as `foreign_key_checks`, so that it's shared and compared. It's in any case and can be repeated, but only SECTION may have wildcards. It never overrules `--secret`. |
| `--rare PERCENT` | A value is rare if one customer, or at most this much of a group, has it. It can be from 0 to 25, and is 5 by default. |

The program exits with 1 if an input can't be read, with 2 for wrong arguments, with 3 if the output
can't be written, and with 4 if a regenerated file differs from its original. A pattern that matches
no setting counts as a wrong argument, since it's probably misspelled.

## Expecting a setting

`--expect SECTION:KEY=VALUE` adds everyone who lacks that setting to the report, however many they
are. The summary counts each of them once, and the run still exits with 0.

    $ tmp/main example tmp/checked --secret support:pin --expect php:memory_limit=128M | grep Unexpected
    Unexpected: 1
    $ grep -A 2 Unexpected tmp/checked/report.txt
    Unexpected settings
      schmidt
        [php] memory_limit is "2048M", but should be "128M"

If nobody differs, the report says `Every setting is as expected.` The option can be repeated.
Entries go in the order of the options, and then those with the fewest customers come first.

An expectation is split at its first `=`, and then at the last `:` before that. All three parts are
written as in a profile, as in `'web:root=/srv/{account}/www'`, and have to match exactly. Only
VALUE may be empty. Every customer is checked, and nothing is inherited from `[DEFAULT]`.

Those who differ in a secret are named too, but their entry only says that the setting
`holds a secret`, or that `--expect number 2 isn't met, and involves a secret`.

The program exits with 2, and writes nothing, if an expectation is malformed, if no customer has its
key in that section, or if it comes with `--generate`.

## Generating from edited profiles

`--generate` writes an ACCOUNT.ini for each record, into a new folder that only you can read. With
`--current FOLDER`, it also shows how they differ from the files in that folder.

These edits move everyone's web root, undo schmidt's fix and give schmidt a new password:

    $ sed -i 's|/srv/|/data/|' tmp/factored/profiles/profile-1.json
    $ sed -i 's|2048M|128M|; s|beispiel-3|beispiel-5|' tmp/factored/customers/schmidt.json
    $ tmp/main --generate tmp/factored tmp/generated --current example --secret support:pin
    Generated and reread: 4
      schmidt
        [php] memory_limit was "2048M", and is now "128M"
      fischer, mueller, schmidt, weber
        [web] root was "/srv/{account}/www", and is now "/data/{account}/www"
    Secrets changed: schmidt
    Unchanged: 0

A change with a secret on either side is only named under `Secrets changed`. A line `New` lists any
customers with no current file, and a line `No record` lists any with only that. The run exits with
0 even if there are changes. With `--current`, 900 files take about 3 seconds, and 4,000 about 15.

Only profiles/NAME.json, of any name, and customers/ACCOUNT.json are read from the first folder. A
record may leave out any field, which means no profile, `utf8` or no exceptions. `--secret` and
`--harmless` work over the generated and current files together, and `--rare` has no effect.

Nothing is written in these cases:
- It exits with 1 for bad JSON, a repeated name, an unknown field or encoding, a value that isn't a
  string, a missing profile or no records. It does the same if a profile, even an unused one, has a
  lone brace, a blank other than `{account}`, a secret or a copy of one. Each faulty file is named,
  with none of its text.
- It exits with 2 for `--current` without `--generate`, or for a pattern that matches nothing.
- It exits with 4 if a file wouldn't be reread exactly, as with `=` in a key or a character that its
  encoding lacks.

## What's proved, checked and tested

The program is written in Stet, whose compiler proves the claims that are written beside the code.

**These are proved,** for every input on which the code finishes:
- **Every customer's settings survive.** Its exceptions, applied to the one profile that its record
  names, or to none, give exactly the sections, keys and values that were read. Absent stays absent,
  and empty stays empty.
- **Nobody is left out.** A run with accepted arguments exits with 0 exactly if it saved its output.
  If it was factoring, every ACCOUNT.ini in the input was then read, and was saved as a record and as
  the very bytes that passed the check below. The saved JSON has the profiles and records that were
  worked out. The last step, which hands the bytes to the file library, is only tested.
- **Nothing unchecked is saved.** A failed check exits with 4, and the program changes no file except
  by saving its output folder.
- **A profile has only public settings.** Each one is unmarked in some customer's file, and contains
  no exact copy of anyone's secret.
- **`--harmless` never overrules `--secret`.** A setting that a `--secret` pattern matches is marked.
- **The report is made without the secrets,** apart from what `--expect` finds. Marked settings and
  exact copies are taken out first. The code that writes the report can only learn how many unmarked
  settings were taken out, which keys held a copy or were marked through a reference or an indented
  header, and whether a customer has a name that was hidden. That it never prints such a name is
  only tested.
- **A hidden name is known not to be absent.** Each of a customer's sections, and each key in those
  that are shown, is public, marked or noted as hidden. That the report then doesn't compare it is
  only tested.
- **`--expect` finds exactly those who differ** from each expectation, even in a secret, and no
  expectation is dropped.
- **`--expect` shows only public values from the files.** It shows the expectation itself only if no
  built-in word or `--secret` pattern marks its name, and it has no exact copy of a file's secret.
- **`--expect` shows no new password** that's expected under a name which a built-in word or
  `--secret` marks whatever the account. An exact copy of it is hidden in every expectation, and in
  the customers' values there.
- **`--expect` changes no profile or record.** That it changes no regenerated file or rare deviation
  is only tested.
- **A generated customer is its profile with its exceptions applied.** What's saved has one file for
  each record that was parsed, and nothing else. None is saved if a record's profile is missing.
- **No changed customer goes unmentioned.** `--current` counts as unchanged exactly the customers
  whose two files have the same sections, keys and values. Each other one is in an entry, or among
  those with changed secrets, no current file or no record. That each of its differences has its own
  entry is only tested.
- **`--current` shows only public settings,** given the secrets of the generated and current files
  together.

Those proofs leave some things out:
- A secret there is the whole value of a marked setting. Hiding a password that's inside a value or
  a URL is only tested, and "Limits" has some that are missed.
- They don't cover copies of a secret that's under 6 bytes, its owner's account name, or a switch
  word such as `enabled`. Account names are always shown.
- For `--expect` and `--current`, they cover who's found and what may be shown. That each entry has
  that customer's own values, and that it's printed, is only tested.

**This is checked on every run,** before anything is saved. Each file is regenerated from the very
JSON that will be saved, reread by configparser, and compared with the original. That covers Python's
writing, which isn't proved. A generated file is likewise reread, and compared with its profile and
exceptions. It's also checked that no two files of the output have the same path.

**The rest is only tested.** The tests check that:
- The originals are read as they were typed, and one that mixes encodings is refused.
- A blank is filled in as `str.format` would fill it.
- The groups, blanks and deviations are the useful ones, and the exception lists are short.
- Each built-in word, pattern and reference marks the right settings, `--harmless` reaches the right
  ones, and harmless settings aren't hidden too.
- A misspelled pattern is refused, as is a wildcard in a harmless key.
- A secret is found if it's indented under another key, or is inside a value, a URL or a header.
- A copy is found if the secret has quotes or a comment, or if the copy is escaped, in another case
  or in base64.
- What `--secret` marks for one member stays out of its profile.
- The mistakes and secrets in edited JSON are found, and errors quote none of its text.
- An unedited result is accepted, and gives its regenerated files byte for byte. The first rule under
  "Generating" in NOTES.md has the one exception.
- `--current` compares the right files with the right patterns, and prints what it found.
- Expectations are split and refused as described, and their entries have that order and wording.
- An expectation is hidden, with its copies, if it has a secret inside it, or is marked in just some
  files by a reference, an indented header or a `--secret` that names an account.
- The output never replaces a folder, and is whole or missing after a crash or a disk error.

## Limits

### Where a secret can show

Read the profiles and the report before you pass them on.

- **A result doesn't remember its patterns.** Give `--generate` the same `--secret` patterns again,
  or `--current` may print those settings, with no warning.
- **A regenerated file can move a key above the indented header that marked it.** Once that file is
  installed, `--secret support:pin` can miss its `pin`. Name the key alone, as in `--secret pin`, or
  remove the indent from the header.
- **Some passwords aren't found.** Mark the key that holds one with `--secret`. They are:
  - Any that has no marked name and isn't a URL's password, as in `curl -u app:PW`,
    `app:PW@tcp(db:3306)/x`, `https://TOKEN@host/x` or `Authorization: Bearer TOKEN`.
  - One that follows its name with only a space or a colon, as in `Passwort PW` or `token:PW`.
    `password:PW`, `passwort:PW` and `kennwort:PW` are found, unless a tab follows the colon.
  - `-pPW`, unless `mysql` or `mariadb`, in lower case, comes before it on the same line. So it's
    missed on the line after `mysqldump \`.
  - A URL's password that begins with digits and a slash, if a `?` comes before the first `@`. That's
    taken for a port, a path and a query.
  - The key `m` behind `password = ${db:m}`, and a key of `[DEFAULT]` that's secret only because a
    section such as `[Passwörter]` inherits it.
  - A line that's commented out as `//pin = …`. `--secret support:pin` misses it, but
    `--secret 'support:*pin'` doesn't.
- **Some copies of a known password aren't found.** Mark the copy's key too. They are:
  - A part of the password, or a copy in hex or with the escapes of HTML (`&amp;`) or JSON (`\u00fc`).
  - A plain copy of a password that's written as `„PW“`, `{PLAIN}PW`, `$(mysql -pPW)` or
    `(Passwort:PW)`.
  - A copy of a password that's itself inside a value, as in `host=db;password=…`, if the password
    has an `=` in it or goes on to another line.
  - A copy of a secret that's under 6 bytes, its owner's account name or a switch word such as
    `enabled`. So a short PIN that only one customer's password refers to can be in its profile.
  - In an edited profile, a copy of a secret whose only built-in word is its own account's name,
    such as the `api_token` of the account `token`.
- **`--expect` on a password tells the reader who has it,** since they aren't named. It doesn't tell
  what the password is. Keep such a report to yourself.

### Where a file can be misread

- **A file name in Latin-1** fills `{account}` with a wrong character, so a generated file can be
  wrong with no warning, and `--expect` can name a customer that meets it. Rename the file in UTF-8.
- **A Latin-1 comment in a UTF-8 file** garbles the characters that Windows-1252 lacks. `Şahin` is
  then compared as `Åžahin`. Save the comment in UTF-8 too.

### Where the report can mislead

- **Another plan's files can give a customer a false deviation, and hide its real one.** That takes
  an account name that's also in other customers' files, such as `shop` beside `[shop]`. Look at the
  exceptions in its record, or factor each plan's files separately.
- **A deviation can be listed twice,** and once under a profile that isn't the customer's. For an
  entry that says `compared with`, look up each customer's profile in its record.
- **A fix can go unreported.** If you know what to look for, `--expect` names everyone who has it.
  - A fix that only 2 of 600 have isn't rare if they're in a group of 35 that's taken for a plan.
  - A higher `--rare` can report less, since a setting with many rare values is taken to vary by
    customer. Try the default too.
  - Customers with no profile aren't compared, and nor is anything that's taken for a secret.
- **Harmless settings can be taken for secrets.** `backend = localhost` in `[vhost geheimtipp.de]`
  hides everyone's `localhost`, and so a fix that differs from it. The count at the report's end is
  the only hint, and `--harmless backend` mends it. A URL such as `https://db:8443/@anna` is always
  hidden, so compare those by hand.

### Where it's slow

- **Many keys that each belong to one customer,** such as mail aliases in a domain that isn't named
  after the account, take minutes: about 3 for 2,000 files with 100 each. `--secret 'aliases:*'`
  keeps them out of the comparison, though their values then count as secrets.

## Finding your way in the code

Start with src/jobs.stet, which has both jobs from reading to saving. Each module begins by saying
what it's for. NOTES.md has the rules that must always hold, and the finer ones.

| Subject | Modules in src/ |
|-|-|
| The command | main, options, jobs, messages |
| Reading and saving | inputs, folders, listing, ini, output |
| Shared basics | config, customer, lines, blanks, wording |
| What's marked | words, patterns, scanning, apparent, marked_names, references, marks |
| What's public | spellings, search, giveaways, secrets, redaction, public |
| Factoring | outlining, groups, profiles, exceptions, factoring, deviations, report |
| `--expect` | expectation, unexpected, disclosure |
| `--generate` | edited, generation, audit, changes |

`stet prove --thorough` proves the claims, and `stet test --thorough --scripts` runs the tests. A
module's tests are beside it, main.tests and main_*.tests run the whole program, and leaks.tests
tries the ways to write a password. The scripts in test/ run the built program, and one of them runs
this page's examples.
