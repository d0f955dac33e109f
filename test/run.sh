#!/bin/sh
# Tries the built program, $PROGRAM, on a real disk. It runs in an empty folder.
set -eu

# Runs a command, saves what it prints in the files out and err, and checks its exit code.
expect_exit() {
  expected_code=$1
  shift
  code=0
  "$@" > out 2> err || code=$?
  if [ "$code" != "$expected_code" ]; then
    echo "$*: expected exit code $expected_code, but got $code: $(cat out err)"
    exit 1
  fi
}

expect_text() {
  grep -qF -- "$2" "$1" || { echo "expected '$2' in $1, but got: $(cat "$1")"; exit 1; }
}

expect_exit 0 "$PROGRAM" --help
expect_text out usage

# A manifest can't describe a link or a pipe.
mkdir special
ln -s /etc/passwd special/link
expect_exit 2 "$PROGRAM" manifest special
expect_text err "special/link\": it's a symbolic link, and links aren't followed"
rm special/link
mkfifo special/pipe
expect_exit 2 "$PROGRAM" manifest special
expect_text err special/pipe

# A manifest that's saved in its own job doesn't list itself, but does list another empty file.
mkdir own
printf AAAAAA > own/a
: > own/empty
(cd own && "$PROGRAM" manifest . > job.manifest)
listed=$(grep '^file' own/job.manifest | tr '\n' ,)
test "$listed" = 'file 6 a,file 0 empty,' || { echo "the manifest has $listed"; exit 1; }

# Odd names survive the trip, and so do permissions.
mkdir -p job/.git "job/a b/deep" loose/sub
head -c 70000 /dev/urandom > "job/a b/deep/50%"
head -c 70000 /dev/urandom > "job/$(printf 'line\nbreak\t\033')"
head -c 70000 /dev/urandom > "job/$(printf 'latin\351\\')"
printf 'small' > job/.git/config
printf 'other' > job/-x
: > job/empty
expect_exit 0 "$PROGRAM" manifest job --block-size 4096
mv out manifest

cp job/a*/deep/* "loose/$(printf '\377')"
cp job/line* loose/sub/1
cp job/latin* loose/2
cp job/.git/config loose/3
cp job/-x loose/4
chmod 600 loose/3
chmod 755 loose/4

# --only takes odd names as the report spells them, and gives a wrong one back as it was typed.
expect_exit 0 "$PROGRAM" rebuild manifest loose --out part \
  --only 'latin%e9\' --only -x --only 'a b/'
expect_text out 'Confirmed 3 of 3 files.'
test "$(find part -type f | wc -l)" = 3
expect_exit 2 "$PROGRAM" rebuild manifest loose --only --out --out refused
expect_text err "--only --out isn't"
test ! -e refused

# A pipe is never opened, and a link is never followed, even to the right bytes.
mkfifo loose/pipe
ln -s ../job loose/link
cp -a loose loose.before
umask 022
expect_exit 0 "$PROGRAM" rebuild manifest loose --out tree
diff -r job tree
expect_text out 'Confirmed 6 of 6 files.'
expect_text out 'loose/%ff'
test "$(grep -c '^skipped' out)" = 2
expect_text out "loose/link$(printf '\t')it's a symbolic link, and links aren't followed"
test "$(stat --printf '%a ' tree/.git/config tree/-x tree/empty)" = '600 755 644 '

# An old tree is never replaced, and a link can't lead the new one in among the loose files.
expect_exit 2 "$PROGRAM" rebuild manifest loose --out tree
ln -s loose/sub inside
expect_exit 2 "$PROGRAM" rebuild manifest loose --out inside/tree
expect_text err 'inside the loose folder'
rm loose/pipe loose.before/pipe
diff -r --no-dereference loose loose.before

# The tree never takes the place of the folder that the user is in, even an empty one.
mkdir current
expect_exit 2 env -C current "$PROGRAM" rebuild ../manifest ../loose --out "$PWD/current"
expect_text err 'current folder'
rmdir current

# A partial tree can be a loose folder for the next attempt.
mkdir found partial
mv loose/sub/1 found/
expect_exit 1 "$PROGRAM" rebuild manifest loose --out partial
expect_exit 0 "$PROGRAM" rebuild manifest partial loose found --out whole/
diff -r job whole

# The manifest can come from a pipe.
cat manifest | expect_exit 0 "$PROGRAM" rebuild /dev/stdin whole --out piped
diff -r job piped

# With nothing to confirm, the tree is empty.
mkdir nothing
expect_exit 0 "$PROGRAM" manifest nothing
mv out manifest
expect_exit 0 "$PROGRAM" rebuild manifest loose --out bare
rmdir bare
