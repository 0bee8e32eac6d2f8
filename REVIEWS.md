# Reviews

## 2027-01-06, of c6ce5bd
One bug, and five gaps for the owner to decide on. All were seen in the built program.

### Bug: `update --only` saves other people's unrelated work
**Input.** Run `ratchet init` on these two files:

```python
# cart.py
def owner(cart):
    return cart.owner

# mail.py
def send(m):
    post(m)
```

A colleague adds `def subject(m): return m.subject` to mail.py. I delete `owner`, and run `ratchet update --only cart.py`.

**The right answer** is `dropped  owner in cart.py`, with mail.py's entries as they were. The ticket says that other files' "new functions aren't added", and that "work that has nothing to do with the named files never shows up in the baseline", which is NOTES.md's rule 12.

**The program** prints `followed owner in cart.py to subject in mail.py`, adds a line for `subject` to the baseline, and exits with 0.

- It works in reverse too. If they delete `subject` and I add `owner`, `--only cart.py` removes their line.
- Two separate renames can both be saved. With one such getter in each file, I rename a.py and its class `A` to z.py and `Z`, and they rename b.py and `B` to c.py and `C`. `--only a.py --only z.py` follows `A.x` to `C.y`, and `B.y` to `Z.x`.
- It causes the conflict that the ticket set out to stop. With more functions in both files, and their `--only mail.py` on a branch, `git merge` conflicted in the baseline. With a different body for `subject`, it merged cleanly.
- It's common in real code. I deleted one module of Python's standard library, added another, and named just the deleted one. In 41 of 100 random pairs, the baseline gained from 1 to 8 lines of the other file, as in `followed PurePath.joinpath in pathlib.py to POP3.rset in poplib.py`.

NOTES.md's open question admits this for "anything that pairing takes for a move". I count it as a bug anyway, since nothing moved, no name is shared, and the ticket says that the rule must hold.

### Gaps, for the owner to decide
These follow the rules as they're written, but could hurt a user.

1. **`audit` can't see an allowance that no function uses yet.** Add a function that scores 30, delete the baseline, run `init`, and take the function out again. `audit` against the old baseline says `0 rises, 0 unexplained.` Once that has been merged, put the function back: `check` and `audit` both pass, with no grant. A plain `update` in between would drop the entry, but `update --only` of another file keeps it.
2. **`audit` doesn't report code that's newly skipped without an exclusion.** Raise a function in p/a.py from 1 to 30, and add an empty p/pyvenv.cfg. `check` and `audit` both pass.
3. **An unrelated twin lets a short function get worse as it moves.** Move `def total(x): return x` to another file and give it nine `if`s, and `check` fails. Add `def identity(x): return x` in a third file, and it passes: `identity` takes the entry, and `total` is new. `update` then saves 9, and `audit` finds no rise. A short function that's renamed and given an `if` at once passes too, which the owner has already accepted.
4. **An unrelated namesake takes a grant.** Their `main` holds a grant from 1 to 15 for "Legacy flags", and they delete it. My new, quite different `main` scores 14, over the limit of 10. `update --only mine.py` passes, removes their line, and gives me their grant and its reason. The owner accepted pairing by name before grants existed.
5. **A real move changes a file that isn't named** (NOTES.md's open question). Move `f` from a.py to b.py and simplify it, and `--only a.py` adds and lowers b.py's line. That seems fair. Where the move waits for an earlier twin, the run says only `No allowance changed.`, though the named, deleted file still has its entry.

### What else I tried, and found nothing wrong with
- About 3,000 random rounds of edits, moves and grants, full of twins and repeated names. `--only` never panicked, and changed nothing when repeated. Naming every file printed and saved what a plain update did, and a plain update after a partial one gave the same baseline as one alone.
- Line endings, byte-order marks, encodings, misleading comments, f-strings, 900 `elif`s and a file of 600,000 lines.
- Odd file names, exclusions, a linked folder, a linked baseline, one cut short, OLD from a pipe, a project inside another, and eight `update --only` runs at once.
- Moving 7,025 real functions (3 s), and `--only` after renaming and editing all of 50,000 generated ones (64 s, against 16 s for `init`).

## 2027-01-06, of 09aabfd
No new bug. The code hasn't changed since the review above, so its bug and gaps still stand. This one looked elsewhere, and found four more gaps. All were seen in the built program.

### Gaps, for the owner to decide
1. **`audit` can fail an honest branch, over a function that `update` has already dropped.** Run `init` on old_tool.py, whose `main` scores 0, and keep that baseline as OLD. Delete the file and run `update`. Add new_tool.py, with an unrelated `main` that scores 3, and run `check` and `update`, which both pass. `audit` then exits with 1: `main is allowed 3, up from 0, unexplained`. `grant` refuses the place, since it isn't an offender's. README.md warns only of the reverse, where a function counts as new against OLD. It's rare in real code: 1 of 100 random pairs of standard library modules, one deleted and one added.
2. **README.md's audit recipe blames a branch that's behind main.** A colleague lowers `f` from 5 to 2 on main. On my older branch, which changes nothing, `git show main:complexity-baseline.json > main.json` and `audit main.json` give `f is allowed 5, up from 2, unexplained`. That's true of the two files, but README.md doesn't say to merge first, or to take OLD from where the branches parted.
3. **Two `update --only` runs on different files can still conflict in git.** a.py and b.py have one function each, so their entries are neighbors. One branch simplifies `f` and runs `--only a.py`, and another simplifies `g` and runs `--only b.py`. Each saves just its own line, as the ticket asks, but `git merge` conflicts in the baseline.
4. **A run that's cut off ends untidily,** though the baseline is never harmed.
   - If the Python process is killed, as it might be when memory runs out, `check` and `update` print a panic and exit with 101. README.md gives 2 for a job that couldn't be done. The message doesn't name the file that was being read. I only caused this with `kill -9`, and never with an input.
   - Ctrl-C during `update` leaves a hidden `.complexity-baseline.json.….saving~` in the project, until an update finishes.

### What else I tried, and found nothing wrong with
- A separate scorer, written to README.md's tables. It agreed on all 176,405 functions of 11,650 real files, and twins always had the same score.
- The standard library's history from 3.7 to 3.11, granting and updating at each release. No audit against the release before had an unexplained rise. Against 3.7, 3 of 752 rises were unexplained, much as README.md warns, or as in gap 1.
- A build with Python 3.13. It left a baseline of 20,559 functions from 3.11 exactly as it was, and scored the newer syntax properly.
- About 4,200 runs of `grant` and `update --only`, most on baselines that were shuffled, had old entries put back as by a bad merge, or had allowances or the floor changed by hand. None panicked or failed the audit that followed, and a repeated `--only` changed nothing.
- 600 `--exclude` patterns against git. They differed only for a leading `#`, a trailing space, a line break and `a**/`.
- Over two million damaged or oddly encoded sources, given straight to syntax.py on 3.11 and 3.13. Each was read or reported as invalid.
- Expressions as deep as the parser allows, a function of 400,000 lines (60 s, against 28 s for Python to parse it), and moving 117,651 real functions at once (no slower than a check).
- Names that aren't UTF-8, a project with its own ast.py and sitecustomize.py, repeated keys and huge numbers in the baseline, a full output disk, and signals at several points of an update.
