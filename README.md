# inifactor

Reduces a folder of copied customer INI files to a few shared profiles and a short list of
exceptions for each customer. It regenerates and rereads every file with Python's configparser, and
reports rare deviations that may be forgotten temporary fixes.

## Running it

Build it with `stet build`, which needs Python 3.11 or later and a C compiler. That writes tmp/main
and tmp/main.foreign, which have to stay together.

    tmp/main example tmp/factored --secret support:pin

The first folder has an ACCOUNT.ini for each customer, and is only read. The second has to be new.

| Option | Meaning |
|-|-|
| `--secret PATTERN` | Marks `KEY` or `SECTION:KEY` as secret, in any case, with `*` and `?` as wildcards. It can be repeated. Names such as `password`, `Kennwort`, `token` and `api_key` are always marked. |
| `--rare PERCENT` | A value is rare if one customer, or at most this much of a group, has it. From 0 to 25, and 5 by default. |

It exits with 1 if an input can't be read, 2 for wrong arguments, 3 if the output can't be written,
and 4 if a regenerated file differs from its original. 900 files of 100 lines take about 3 seconds,
and 4,000 about 40.

## What it writes

**profiles/profile-1.json** has what most of a group has. `{account}` is the blank for the account
name, and other braces are doubled, as for Python's `str.format`.

    {"web": {"root": "/srv/{account}/www", "admin": "info@{account}.example"}, "php": {…}, …}

**customers/ACCOUNT.json** names the profile and lists the exceptions, as a JSON merge patch
(RFC 7396): `null` is absent, and `""` is empty. Secrets are kept here, so only you can read the folder.

    {"profile": "profile-1", "encoding": "utf8",
     "exceptions": {"php": {"disable_functions": null}, "db": {"passwort": "…"}, …}}

**regenerated/ACCOUNT.ini** is built from those two alone. It has the original's sections, keys and
values, but not its comments, spacing or order.

**report.txt** lists the profiles, and then the deviations, rarest first.

    Rare deviations, which may be forgotten temporary fixes
      schmidt (profile-1)
        [php] memory_limit is "2048M" (1 of 4), but usually "128M" (3)
      weber (profile-1)
        [php] disable_functions is absent (1 of 4), but usually "exec,system" (3)

## What's proved, checked and tested

**Proved,** for every input on which the code finishes:
- Applying a customer's exceptions to the profile that they were worked out for gives exactly the
  sections, keys and values that were read, whatever the profile holds. Absent stays absent, and
  empty stays empty.
- No profile has a key that's marked as secret. Deciding which names are marked is only tested.
- The program changes no file except by saving its output folder.

**Checked on every run,** before anything is saved: each file is regenerated from the very JSON that
will be saved, reread by configparser, and compared with the original. That covers the JSON, the
profile that each customer names, and Python's writing, none of which is proved.

**Only tested:**
- Reading the originals, which is configparser's work.
- That the report has no secrets. It's made only from settings that are proved to have no marked
  key, but there's no claim about its text.
- That a copy of a secret in another value, such as a database URL, stays out of profiles and report.
- That the groups, blanks and deviations are the useful ones, and the exception lists short.
- That the output never replaces a folder, and is whole or missing after a crash or a disk error.

NOTES.md has the open questions and the finer rules.
