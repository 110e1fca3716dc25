# inifactor

Reduces a folder of copied customer INI files to a few shared profiles and a short list of
exceptions for each customer. It regenerates and rereads every file with Python's configparser, and
reports rare deviations that may be forgotten temporary fixes. Once you've edited the profiles, it
generates the files from them and shows what changes.

## Running it

Build it with `stet build`, which needs Python 3.11 or later and a C compiler. That writes tmp/main
and tmp/main.foreign, which have to stay together.

    tmp/main example tmp/factored --secret support:pin

The first folder has an ACCOUNT.ini for each customer, and is only read. The second has to be new.

| Option | Meaning |
|-|-|
| `--secret PATTERN` | Marks `KEY` or `SECTION:KEY` as secret, in any case, with `*` and `?` as wildcards. It can be repeated. Names such as `password`, `Kennwort`, `token` and `api_key` are marked without it, and so is a key that a marked value refers to with `%(name)s`. `DEFAULT:KEY` marks the key in every section. What it marks for any member stays out of that profile. |
| `--harmless PATTERN` | Keeps those built-in names from marking `KEY` or `SECTION:KEY`, such as `foreign_key_checks`, so that it's shared and compared. It's in any case and can be repeated, but only SECTION may have wildcards. It never overrules `--secret`. |
| `--rare PERCENT` | A value is rare if one customer, or at most this much of a group, has it. From 0 to 25, and 5 by default. |
| `--expect SECTION:KEY=VALUE` | Reports everyone who lacks that setting. See "Expecting a setting". |
| `--generate`, `--current FOLDER` | See "Generating from edited profiles". |

It exits with 1 if an input can't be read, 2 for wrong arguments, 3 if the output can't be written,
and 4 if a regenerated file differs from its original. 900 files of 100 lines take about 3 seconds,
and 4,000 about 40.

## What it writes

**profiles/profile-1.json** has what most of a group has. `{account}` is the blank for the account
name, in values and in the names of sections and keys. Other braces are doubled, as for Python's
`str.format`. Two names may fill in alike, as `[vhost {account}]` and `[vhost demo]` do for `demo`.
The exceptions then apply to the one that comes first in the profile, and the other is ignored, with
all that it holds.

    {"web": {"root": "/srv/{account}/www", "admin": "info@{account}.example"}, "php": {…}, …}

**customers/ACCOUNT.json** names the profile and lists the exceptions, as a JSON merge patch
(RFC 7396): `null` is absent, and `""` is empty. It has the real names, with no blanks. Secrets are
kept here, so only you can read the folder.

    {"profile": "profile-1", "encoding": "utf8",
     "exceptions": {"php": {"disable_functions": null}, "db": {"passwort": "…"}, …}}

**regenerated/ACCOUNT.ini** is built from those two alone. It has the original's sections, keys and
values, but not its comments, spacing or order.

**report.txt** lists the profiles, and then the deviations, rarest first.

    Rare deviations, which may be forgotten temporary fixes
      schmidt (profile-1)
        [php] memory_limit is "2048M" (1 of 4), but usually "128M" (3)
      weber (profile-1)
        [php] disable_functions is absent (1 of 4), but usually "exec,system" (3)

A fix that was copied many times may get a profile of its own. If that's rare beside a like profile,
its members are listed with `(profile-2, compared with profile-1)`.

## Expecting a setting

    tmp/main example tmp/checked --secret support:pin --expect php:memory_limit=128M

`--expect` can be repeated. It's split at its first `=`, and then at the last `:` before that. All three
parts are written as in a profile, as in `'web:root=/srv/{account}/www'`, and have to match exactly. Only
VALUE may be empty. Every customer is checked, and nothing is inherited from `[DEFAULT]`. After the
deviations, the report has `Every setting is as expected.` or:

    Unexpected settings
      schmidt
        [php] memory_limit is "2048M", but should be "128M"

Entries go in the order of the options, and then fewest customers first. Those who differ in a secret are
named too, but their entry only says that the setting `holds a secret`, or that `--expect number 2 isn't met,
and involves a secret`. Everyone who differs gets the latter if `--secret`, a reference or an indented header
marks the setting in any file. In this part of the report, a secret in an expectation counts like one in a file.

The summary's `Unexpected: 1` counts each named customer once, and the run still exits with 0. It exits with
2, and writes nothing, if an expectation is malformed, if no customer has its key in that section, or with
`--generate`.

## Generating from edited profiles

    tmp/main --generate tmp/factored tmp/generated --current example --secret support:pin

This reads only profiles/NAME.json, of any name, and customers/ACCOUNT.json. It writes an ACCOUNT.ini
for each record into a new folder that only you can read. A record may leave out any field, which
means no profile, `utf8` or no exceptions. `--secret` and `--harmless` work as above, over the
generated and current files together, and `--rare` has no effect.

With `--current`, which is read like the first folder above, it shows what would change:

    Generated and reread: 5
      dora
        [php] disable_functions was absent, and is now empty
      anna, bert
        [web] root was "/srv/{account}", and is now "/data/{account}"
    Secrets changed: anna
    New: emil
    No record: fred
    Unchanged: 1

A change with a secret on either side is only named under `Secrets changed`. `New` has those with no
current file, and `No record` those with only that. Changes still exit with 0.

Nothing is written if it exits with:
- 1, for bad JSON, a repeated name, an unknown field or encoding, a value that isn't a string, a
  missing profile or no records. So it does for a profile, even an unused one, with a lone brace, a
  blank other than `{account}`, a secret or a copy of one. Each faulty file is named, with none of its text.
- 2, for `--current` without `--generate`, or a pattern that matches nothing.
- 4, if a file wouldn't be reread exactly, as with `=` in a key or a character that its encoding lacks.

With `--current`, 900 files take about 3 seconds, and 4,000 about 15.

## What's proved, checked and tested

**Proved,** for every input on which the code finishes:
- **Every customer's settings survive.** Its exceptions, applied to the one profile that its record
  names, or to none, give exactly the sections, keys and values that were read. Absent stays absent,
  and empty stays empty.
- **Nobody is left out.** A run with accepted arguments exits with 0 exactly if it saved its output.
  If it was factoring, every ACCOUNT.ini in the input was then read, and was saved as a record and as
  the very bytes that passed the check below. The saved JSON has the profiles and records that were
  worked out. The last step, which hands the bytes to the file library, is only tested.
- **A failed check** exits with 4, and nothing unchecked is saved.
- **A profile has only public settings.** Each one is unmarked in some customer's file, and contains no
  exact copy of anyone's secret.
- **`--harmless` never overrules `--secret`.** A setting that a `--secret` pattern matches is marked.
- **The report is made without the secrets,** apart from what `--expect` finds. Marked settings and exact
  copies are taken out first. Of those, the report can only know how many unmarked ones there were, and which
  keys held a copy, or were marked through a reference or an indented header. It can also know whether a customer
  has a section or key whose name was left out for holding a secret. That it never prints such a name is only tested.
- **A name that's left out is known not to be absent.** Each of a customer's sections, and each unmarked key in those
  that are shown, is either public or noted as hidden. That the report then doesn't compare it is only tested.
- **`--expect` finds exactly those who differ** from each expectation, even in a secret, and no expectation
  is dropped.
- **`--expect` shows only public values from the files.** It shows the expectation itself only if no built-in
  word or `--secret` pattern marks its name, and it has no exact copy of a secret that's in the files.
- **`--expect` shows no new password** that's expected under a name which a built-in word or `--secret` marks
  whatever the account. An exact copy of it is hidden in every expectation, and in the customers' values there.
- **`--expect` changes no profile or record.** That it changes no regenerated file or rare deviation is only
  tested.
- **A generated customer is its profile with its exceptions applied.** What's saved has one file for each
  record that was parsed, and nothing else. None is saved if a record's profile is missing.
- **No changed customer goes unmentioned.** `--current` counts as unchanged exactly the customers whose two
  files have the same sections, keys and values. Each other one is in an entry, or among those with changed
  secrets, no current file or no record. That each of its differences has its own entry is only tested.
- **`--current` shows only public settings,** given the secrets of the generated and current files together.
- The program changes no file except by saving its output folder.

Those proofs share these limits:
- A secret there is the whole value of a marked setting. Hiding a password that's inside a value or a URL is
  only tested, and "Limits" has some that are missed.
- They don't cover copies of a secret that's under 6 bytes, its owner's account name, or a switch word such as
  `enabled`. So a short PIN that's marked for one customer can be shared or shown if it's unmarked for others.
  Account names are always shown.
- For `--expect` and `--current`, they cover who's found and what may be shown. That each entry has that
  customer's own values, and that it's printed, is only tested.
- That `{account}` is filled in as `str.format` would is only tested.

**Checked on every run,** before anything is saved: each file is regenerated from the very JSON that
will be saved, reread by configparser, and compared with the original. That covers Python's writing,
which isn't proved. A generated file is likewise reread, and compared with its profile and exceptions.
It's also checked that no two files of the output have the same path.

**Only tested:**
- Reading the originals, which is configparser's work, and refusing one that mixes encodings.
- Which names are marked. Each built-in word has a case of its own.
- Which keys a marked value refers to, and which settings `--harmless` reaches.
- That a misspelled pattern is refused, as is a wildcard in a harmless key.
- Finding a secret that's indented under another key, or written inside a value, a URL or a header.
- Finding a copy that isn't exact, as when the secret has quotes or a comment, or the copy is escaped,
  in another case or in base64.
- That harmless settings aren't hidden too.
- That what `--secret` marks for one member stays out of its profile.
- Reading edited JSON, finding its mistakes and a profile's secrets, and that errors quote none of it.
- That an unedited result is accepted, and gives its regenerated files byte for byte. The first rule under
  "Generating" in NOTES.md has the one exception.
- Passing the files and patterns to the comparison, and printing it.
- Where an expectation is split, which are refused, and the order and wording of its entries. That one is
  hidden, with its copies, for a secret inside it, or for one that's marked in just some files: by a reference,
  an indented header or a `--secret` that names an account.
- That the groups, blanks and deviations are the useful ones, and the exception lists short.
- That the output never replaces a folder, and is whole or missing after a crash or a disk error.

## Limits

### Where a secret can show

Read the profiles and the report before you pass them on.

- **A result doesn't remember its patterns.** Give `--generate` the same `--secret` patterns again,
  or `--current` may print those settings, with no warning.
- **A regenerated file can move a key above the indented header that marked it.** Once that file is
  installed, `--secret support:pin` can miss its `pin`. Name the key alone, as in `--secret pin`, or
  remove the indent from the header.
- **Some passwords aren't found.** Mark the key that holds one with `--secret`. They are:
  - Any that has no marked name and isn't a URL's password, as in `curl -u app:PW`,
    `app:PW@tcp(db:3306)/x`, `https://TOKEN@host/x` or `Authorization: Bearer TOKEN`.
  - One that follows its name with only a space or a colon, as in `Passwort PW` or `token:PW`.
    `password:PW`, `passwort:PW` and `kennwort:PW` are found, unless a tab follows the colon.
  - `-pPW`, unless `mysql` or `mariadb`, in lower case, comes before it on the same line. So it's
    missed on the line after `mysqldump \`.
  - A URL's password that begins with digits and a slash, if a `?` comes before the first `@`. That's
    taken for a port, a path and a query.
  - The key `m` behind `password = ${db:m}`, and a key of `[DEFAULT]` that's secret only because a
    section such as `[Passwörter]` inherits it.
  - A line that's commented out as `//pin = …`. `--secret support:pin` misses it, but
    `--secret 'support:*pin'` doesn't.
- **Some copies of a known password aren't found.** Mark the copy's key too. They are:
  - A part of the password, or a copy in hex or with the escapes of HTML (`&amp;`) or JSON (`\u00fc`).
  - A plain copy of a password that's written as `„PW“`, `{PLAIN}PW`, `$(mysql -pPW)` or
    `(Passwort:PW)`.
  - A copy of a password that's itself inside a value, as in `host=db;password=…`, if the password
    has an `=` in it or goes on to another line.
  - A copy of a secret that's under 6 bytes, its owner's account name or a switch word such as
    `enabled`. So a short PIN that only one customer's password refers to can be in its profile.
  - In an edited profile, a copy of a secret whose only built-in word is its own account's name,
    such as the `api_token` of the account `token`.
- **`--expect` on a password tells the reader who has it,** since they aren't named. It doesn't tell
  what the password is. Keep such a report to yourself.

### Where a file can be misread

- **A file name in Latin-1** fills `{account}` with a wrong character, so a generated file can be
  wrong with no warning, and `--expect` can name a customer that meets it. Rename the file in UTF-8.
- **A Latin-1 comment in a UTF-8 file** garbles the characters that Windows-1252 lacks. `Şahin` is
  then compared as `Åžahin`. Save the comment in UTF-8 too.

### Where the report can mislead

- **Another plan's files can give a customer a false deviation, and hide its real one.** That takes
  an account name that's also in other customers' files, such as `shop` beside `[shop]`. Look at the
  exceptions in its record, or factor each plan's files separately.
- **A deviation can be listed twice,** and once under a profile that isn't the customer's. For an
  entry that says `compared with`, look up each customer's profile in its record.
- **A fix can go unreported.** If you know what to look for, `--expect` names everyone who has it.
  - A fix that only 2 of 600 have isn't rare if they're in a group of 35 that's taken for a plan.
  - A higher `--rare` can report less, since a setting with many rare values is taken to vary by
    customer. Try the default too.
  - Customers with no profile aren't compared, and nor is anything that's taken for a secret.
- **Harmless settings can be taken for secrets.** `backend = localhost` in `[vhost geheimtipp.de]`
  hides everyone's `localhost`, and so a fix that differs from it. The count at the report's end is
  the only hint, and `--harmless backend` mends it. A URL such as `https://db:8443/@anna` is always
  hidden, so compare those by hand.

### Where it's slow

- **Many keys that each belong to one customer,** such as mail aliases in a domain that isn't named
  after the account, take minutes: about 3 for 2,000 files with 100 each. `--secret 'aliases:*'`
  keeps them out of the comparison, though their values then count as secrets.

NOTES.md has the open questions and the finer rules.
