# Reviews

## 2027-01-06, of c6ce5bd
One bug, and five gaps for the owner to decide on. All were seen in the built program.

### Bug: `update --only` saves other people's unrelated work
**Input.** Run `ratchet init` on these two files:

```python
# cart.py
def owner(cart):
    return cart.owner

# mail.py
def send(m):
    post(m)
```

A colleague adds `def subject(m): return m.subject` to mail.py. I delete `owner`, and run `ratchet update --only cart.py`.

**The right answer** is `dropped  owner in cart.py`, with mail.py's entries as they were. The ticket says that other files' "new functions aren't added", and that "work that has nothing to do with the named files never shows up in the baseline", which is NOTES.md's rule 12.

**The program** prints `followed owner in cart.py to subject in mail.py`, adds a line for `subject` to the baseline, and exits with 0.

- It works in reverse too. If they delete `subject` and I add `owner`, `--only cart.py` removes their line.
- Two separate renames can both be saved. With one such getter in each file, I rename a.py and its class `A` to z.py and `Z`, and they rename b.py and `B` to c.py and `C`. `--only a.py --only z.py` follows `A.x` to `C.y`, and `B.y` to `Z.x`.
- It causes the conflict that the ticket set out to stop. With more functions in both files, and their `--only mail.py` on a branch, `git merge` conflicted in the baseline. With a different body for `subject`, it merged cleanly.
- It's common in real code. I deleted one module of Python's standard library, added another, and named just the deleted one. In 41 of 100 random pairs, the baseline gained from 1 to 8 lines of the other file, as in `followed PurePath.joinpath in pathlib.py to POP3.rset in poplib.py`.

NOTES.md's open question admits this for "anything that pairing takes for a move". I count it as a bug anyway, since nothing moved, no name is shared, and the ticket says that the rule must hold.

### Gaps, for the owner to decide
These follow the rules as they're written, but could hurt a user.

1. **`audit` can't see an allowance that no function uses yet.** Add a function that scores 30, delete the baseline, run `init`, and take the function out again. `audit` against the old baseline says `0 rises, 0 unexplained.` Once that has been merged, put the function back: `check` and `audit` both pass, with no grant. A plain `update` in between would drop the entry, but `update --only` of another file keeps it.
2. **`audit` doesn't report code that's newly skipped without an exclusion.** Raise a function in p/a.py from 1 to 30, and add an empty p/pyvenv.cfg. `check` and `audit` both pass.
3. **An unrelated twin lets a short function get worse as it moves.** Move `def total(x): return x` to another file and give it nine `if`s, and `check` fails. Add `def identity(x): return x` in a third file, and it passes: `identity` takes the entry, and `total` is new. `update` then saves 9, and `audit` finds no rise. A short function that's renamed and given an `if` at once passes too, which the owner has already accepted.
4. **An unrelated namesake takes a grant.** Their `main` holds a grant from 1 to 15 for "Legacy flags", and they delete it. My new, quite different `main` scores 14, over the limit of 10. `update --only mine.py` passes, removes their line, and gives me their grant and its reason. The owner accepted pairing by name before grants existed.
5. **A real move changes a file that isn't named** (NOTES.md's open question). Move `f` from a.py to b.py and simplify it, and `--only a.py` adds and lowers b.py's line. That seems fair. Where the move waits for an earlier twin, the run says only `No allowance changed.`, though the named, deleted file still has its entry.

### What else I tried, and found nothing wrong with
- About 3,000 random rounds of edits, moves and grants, full of twins and repeated names. `--only` never panicked, and changed nothing when repeated. Naming every file printed and saved what a plain update did, and a plain update after a partial one gave the same baseline as one alone.
- Line endings, byte-order marks, encodings, misleading comments, f-strings, 900 `elif`s and a file of 600,000 lines.
- Odd file names, exclusions, a linked folder, a linked baseline, one cut short, OLD from a pipe, a project inside another, and eight `update --only` runs at once.
- Moving 7,025 real functions (3 s), and `--only` after renaming and editing all of 50,000 generated ones (64 s, against 16 s for `init`).
