# Notes

## Open questions
None.

## Rules that must always hold
1. Every customer's regenerated file has exactly the original's sections, keys and values, whatever names have blanks.
2. An absent setting never becomes an empty one, nor an empty one absent. The same goes for sections.
3. No secret setting is in a shared profile.
4. No secret setting is in the report.
5. The original files are never changed.
6. The output is complete and checked, or there is none. No customer is silently left out.
7. `--harmless` never overrules `--secret`.
8. Each generated file is exactly its profile with its exceptions applied.
9. An unedited result, with the patterns that made it, is accepted and gives its regenerated files, byte for byte. For `--current` with other files, see the first rule under "Generating".
10. No difference goes unmentioned: a customer is unchanged exactly if both files have the same sections, keys and values.
11. No secret is printed, in changes or in errors.
12. Everyone who differs from an expectation is named, and nobody who meets them all is.
13. `--expect` changes no profile, record, regenerated file or rare deviation.

## Other rules
README.md explains the words used here.

Reading and running
- Values are taken literally: `%` isn't expanded, keys keep their case, and `[DEFAULT]` is kept as a section of its own.
- A repeated section (even `[DEFAULT]`) or key, or a line with no `=` or `:`, is an error. Errors give the line's number, and never its text.
- A file that isn't UTF-8 is read as Windows-1252. One that mixes the two is an error, unless its UTF-8 is only in comments. That's noticed by characters that both have, such as ü and €.
- Each file is regenerated in its own encoding, with LF line ends.
- Anything in the input folder that isn't named ACCOUNT.ini is skipped with a warning. A link that leaves the folder is an error.
- If the summary can't be printed once the output is saved, that's only a warning.

Marked names
- A setting is marked by its real name, with no blanks. The built-in words are at the top of src/words.stet. In doubt, a setting is treated as secret.
- A short word such as `pass` or `key` marks a key if it ends any word in it, as in `dbpass_old`. That leaves out a key that only describes a secret, such as `key_size` or `key_file`, and the `bypass_` that begins a switch.
- `--secret SECTION:KEY` also marks that key in `[DEFAULT]`, from which the section would inherit it. It's an error if no file has that section.
- `DEFAULT:KEY` works even if no file has `[DEFAULT]`. A wildcard that happens to match `DEFAULT`, as in `d*:pin`, doesn't reach every section.
- A `%(name)s` in a marked value marks that key, in any case, in that file's same section and its `[DEFAULT]`, and so on along a chain. One in `[DEFAULT]` also reaches each section that inherits it. A chain that passes through `[DEFAULT]` can return to the section where it began. A loop or a missing key is no error.
- An indented header marks the settings below it as a real one would.
- A section is left out whole if its name has a built-in word, a marked setting or a copy of a secret in it.

Secrets inside a value
- A value is treated as secret if it has any of these in it:
  - A marked setting on an indented line, or as in `host=db;password=…`, `password => …` or `"password": "…"`. Spaces or tabs may come between a quoted name and its colon. The name may be in `['…']` or `["…"]`, and in any one of several.
  - A marked option, as in `--password …`. It may follow either quote, and a tab counts as a space.
  - A marked element, as in `<password>…</password>`. It may span the value's lines, if it's opened in that value.
  - A URL with a password. There `\/` counts as `/`.
  - `password:`, `passwort:` or `kennwort:`, in any case. The secret is what directly follows, up to the next space.
  - mysql's `-pSECRET`. A bare `-p`, `-P3306` and `--port` don't count.
- A command's line includes its key, so a marked option or mysql's `-p` counts wherever the line's first `=` or `:` falls. configparser doesn't say which of them it was, or if it had spaces around it. So a password that's cut there is searched for with each, and up to the cut, and a `-p` that ends the key counts too.

Copies of a secret
- A key or a value that contains any customer's secret is treated as secret too, even if that's a common word, as in `cache_key = domain`. The report counts every unmarked setting that's left out of the deviations.
- A secret is searched for whole, line by line, by the items between its commas, and without its quotes or a comment. A comment starts at `;`, `#`, a tab, or a space and `//` or `(`.
- The search sees through `%21`, `%%` and backslashes, in the secret and in the copy. A copy may also be in another case or in base64, have `+` for a space, or have its own customer's account name in place of the owner's.
- A secret of 4 or 5 bytes, the owner's account name, or a switch word such as `enabled` is searched for only as a URL's password, `:SECRET@`. A shorter one isn't searched for.

Harmless keys
- `--harmless` also reaches a setting inside a value. On an indented line, KEY may be the last of several words, as in `SET foreign_key_checks=0`, if the others mark nothing.
- A harmless setting is still hidden if a reference marks it, if it holds another secret, a URL's password or mysql's `-p`, or if its section is left out whole.
- `SECTION:KEY` reaches only the sections that it matches, with no special case for `[DEFAULT]`. Under an indented header, it has to match both that and the real one.

Profiles
- Two groups are merged if that saves lines, and they have at least half of their usual settings in common. Customers are grouped by what may be shown of them, so there a name that's left out counts like a missing one.
- A profile has at least two members, and holds what more than half of them have. A customer that's like no other has no profile, and all of its settings are exceptions.
- A profile leaves out a setting that `--secret` marks for any member, or would mark if that member had it. The others are still grouped and compared by it.
- A blank matches the account name's exact case, and isn't made where other customers show that the name is there by chance. The template that fits the most customers wins, and in a tie the first one read. So a name that fits two templates is compared under just one.
- Two names may fill in alike, as `[vhost {account}]` and `[vhost demo]` do for `demo`. The exceptions then apply to the one that comes first in the profile, and the other is ignored, with all that it holds.

The report
- Customers are compared within their group. A group is also compared with the most similar larger one, if they share half of their lines and it's rare (by `--rare`) among the two together. Otherwise it's taken for a plan, and its differences aren't reported.
- The members of a profile of five or fewer are named, since it may itself be a copied fix.
- A setting isn't reported if over a quarter of the group (rounded up) has rare values for it, as with a customer number. Nor is it then reported where it's absent or empty.
- A customer isn't reported for lacking a name that fills in as one that it has, or that would be marked once its account name is filled in.
- Names and values are compared and quoted as in a profile, with blanks and doubled braces.
- An added or missing section is one deviation. Keys are compared only among those who have the section.

Expectations
- Real names and values are compared, once the customer's account name is filled in. Two expectations for one key are both checked.
- An error quotes nothing of an expectation, which may hold a secret. It says `--expect number 2`, counting every `--expect` on the command line.
- All customers whose values contain a secret share one entry, as in `[db] url holds a secret, but should be "none"`.
- A customer's entry gives only the expectation's number if the setting is marked for that customer, or the expectation would hold a secret in its file. That's the same for absent, empty and any value.
- Everyone's entry gives only the number if the expectation holds a secret whatever the account's name, or if `--secret`, a reference or an indented header marks the setting in any file, even if nobody meets it. `--secret` and a reference count even where that file lacks the key.
- Under `Unexpected settings`, a secret in any expectation counts like one in a file, whatever the options' order. Its copies are hidden in the other expectations and in customers' values, and its references mark keys. An expectation that's marked only by a built-in word in an account's name isn't searched for.

Generating
- A copy of a secret that only a current file has makes a profile faulty, unless the current files of most of the profile's customers already have that very setting.
- The order of keys isn't kept, so an indented header makes a profile faulty only through the lines of its own value. Printed changes go by the order in each file.
- A profile's key that secrets refer to is a mistake if its value is searched for, or if at least half of the profile's customers refer to it.
- `--secret` makes a profile faulty through the accounts whose records name it, and no others.
- A setting that's marked only through its account's name, as in `[vhost geheimtipp.de]`, isn't searched for in profiles. Its changes are still hidden.
- A mistake is given by its file and line. A record that can't be parsed gives no secrets, so their copies in profiles are found once it's mended.
- `"profile": null` means no profile. A `null` for `encoding` or for all of `exceptions` is a mistake.
- A pattern has to match a setting in a generated file, a current file or a profile. `--secret HEADER:KEY` is also accepted if KEY has moved above that indented header. If it then matches nothing, it hides the changes to KEY in every section.
- A file is reread in its record's encoding. Every account whose file fails that is named.
- The blanks in what was are those that the current files agree on, and in what is now, those of the generated ones.
