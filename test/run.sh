#!/bin/sh
set -eu
# Runs the built program, $PROGRAM, on real files. In Latin-1, the byte 374 (in octal) is ü.

mkdir in
printf '[web]\nroot = /srv/anna\nort = M\374nchen\n\n' > in/anna.ini
printf '[web]\nroot = /srv/jörg\nort = München\n\n' > in/jörg.ini
printf '\357\273\277[web]\nroot = \nort = München\n\n' > "in/$(printf 'm\374ller').ini"
: > in/empty.ini
printf '[web]\nroot = %02000000d\n\n' 1 > in/large.ini
cp -R in originals
"$PROGRAM" in out
diff -r originals in
diff -r in out/regenerated
grep -qF 'München' out/profiles/profile-1.json
"$PROGRAM" --generate out generated --current in > changes
grep -qx 'Unchanged: 5' changes
diff -r in generated

# These hold secrets, so nobody else may read them.
for file in out/customers/anna.json out/regenerated/anna.ini generated/anna.ini; do
  test "$(ls -l "$file" | cut -c 1-10)" = -rw-------
done

# A customer that can't be read stops the run, and isn't left out.
ln -s ../originals/anna.ini in/linked.ini
mkdir in/folder.ini
status=0
"$PROGRAM" in refused 2> errors || status=$?
test "$status" = 1
test ! -e refused
grep -qF "couldn't read 2 files" errors

cp -R out damaged
mkdir damaged/customers/folder.json damaged/profiles/folder.json
status=0
"$PROGRAM" --generate damaged refused 2> errors || status=$?
test "$status" = 1
test ! -e refused
grep -qF "found 2 mistakes" errors

# Once the output is saved, the run has succeeded, even if nobody gets its summary.
python3 - <<'END'
import os, subprocess
reader, closed = os.pipe()
os.close(reader)
for folder, errors in [("unread", subprocess.DEVNULL), ("unheard", closed)]:
    run = subprocess.run([os.environ["PROGRAM"], "originals", folder], stdout=closed, stderr=errors)
    assert run.returncode == 0 and os.path.exists(f"{folder}/report.txt"), run
END
