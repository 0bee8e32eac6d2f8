#!/bin/sh
# Follows README.md's recipe for an audit, on a branch that's behind main. It runs in an empty folder.
set -eu

recipe=$(sed -n '/^## Auditing/,/^## /s/^\$ //p' "$(dirname "$0")/../README.md")
ratchet() { "$PROGRAM" "$@"; }
commit() {
  git add a.py complexity-baseline.json
  git -c user.name=Test -c user.email= commit -qm "$1"
}

git init -qb main
echo 'def f(a): return a or b' > a.py
ratchet init
commit 'Start'
git branch behind

echo 'def f(a): return a' > a.py
ratchet update
commit 'Lower an allowance'

git checkout -q behind
eval "$recipe" | grep -x '0 rises, 0 unexplained.'

# It still catches a rise that the branch makes.
echo 'def f(a): return a or b and c' > a.py
rm complexity-baseline.json
ratchet init
commit 'Make the baseline again'
eval "$recipe" | grep -x 'a.py:1: f is allowed 2, up from 1, unexplained'
