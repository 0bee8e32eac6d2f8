#!/bin/sh
# Tests the output and exit codes of the built program, $PROGRAM. It runs in an empty folder.
set -eu

# Runs a command, saves what it prints in the files out and err, and checks its exit code.
expect_exit() {
  expected_code=$1
  shift
  code=0
  "$@" > out 2> err || code=$?
  if [ "$code" != "$expected_code" ]; then
    echo "$*: expected exit code $expected_code, but got $code: $(cat err)"
    exit 1
  fi
}

expect_text() {
  grep -qF -- "$2" "$1" || { echo "expected '$2' in $1, but got: $(cat "$1")"; exit 1; }
}

printf 'def f(a):\n    if a:\n        return "\\d"\n' > one.py
expect_exit 0 "$PROGRAM" explain one.py
expect_text out 'one.py:1: f scores 1'
test ! -s err  # Python's warning about the escape isn't passed on.

expect_exit 2 "$PROGRAM" explain missing.py
expect_text err 'no such file or folder'

expect_exit 0 "$PROGRAM" --help
expect_text out usage

# A project's life: a baseline, a move to an awkward name, a rise and a fall.
mkdir project
mv one.py project/
ln -s .. project/loop
ln -s nowhere project/link.py
mkfifo project/pipe.py
expect_exit 0 "$PROGRAM" init --limit 0 project
expect_text out 'baseline of 1 function,'

awkward=$(printf 'project/a\033\377\n.py')
mv project/one.py "$awkward"
expect_exit 0 "$PROGRAM" update project
expect_text out 'followed f in one.py to f in a���.py'

printf 'def f(a):\n    if a or b:\n        return 1\n' > "$awkward"
expect_exit 1 "$PROGRAM" check project
expect_text out 'f scores 2, over its allowance of 1'

printf 'def f(a):\n    return 1\n' > "$awkward"
cd project
expect_exit 0 "$PROGRAM" update
expect_text out 'from 1 to 0'

# An exception, made and audited from a folder that holds neither the project nor the old baseline.
cd ..
top=$PWD
mkdir elsewhere
cp project/complexity-baseline.json main.json
printf 'def f(a):\n    return a or b\n' > "$awkward"
cd elsewhere
expect_exit 1 "$PROGRAM" check "$top/project"
place=$(sed -n 's/: f scores.*//p' out)
expect_exit 0 "$PROGRAM" grant --at "$place" --reason 'A default' "$top/project"
expect_text out 'f is allowed 1, up from 0'

expect_exit 0 "$PROGRAM" grants ../project
expect_text out '1 point granted to 1 function.'

expect_exit 0 "$PROGRAM" audit ../main.json "$top/project"
expect_text out 'from 0 to 1: A default'

cat ../main.json | expect_exit 0 "$PROGRAM" audit /dev/stdin ../project
expect_text out '1 rise, 0 unexplained.'

# An update of one file, named as it's printed, leaves another's new function out.
printf 'def f(a):\n    return 1\n' > "../$awkward"
printf 'def g(a):\n    del a\n' > ../project/other.py
expect_exit 0 "$PROGRAM" update --only "${place%:1}" "$top/project"
expect_text out 'from 1 to 0'

expect_exit 0 "$PROGRAM" update ../project --only other.py
expect_text out 'added    g in other.py'
