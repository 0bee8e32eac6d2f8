# Complexity Ratchet

Scores how hard each Python function is to follow, and stops the scores from rising, even when functions are moved or renamed.

    ratchet init [FOLDER]     # saves today's scores in FOLDER/complexity-baseline.json. Commit that file
    ratchet check [FOLDER]    # lists the functions that score more than their allowance
    ratchet update [FOLDER]   # does the same, and lowers allowances to today's scores
    ratchet explain FILE      # accounts for the score of each function in one file

    ratchet update --only FILE [FOLDER]                   # saves just the changes that have to do with FILE
    ratchet grant --at FILE:LINE --reason TEXT [FOLDER]   # allows an offender today's score, and records why
    ratchet grants [FOLDER]                               # lists the functions that hold grants
    ratchet audit OLD [FOLDER]                            # lists what's allowed now and wasn't in the baseline OLD

FOLDER is the current folder by default. The exit code is 0 if all is well, 1 if `check` or `update` finds offenders or `audit` finds an unexplained rise, and 2 if the job couldn't be done, as when a file doesn't parse.

Build it with `stet build -o out/ratchet`, and keep out/ratchet.foreign beside it. That holds the Python (3.11 or later) that it was built with, which decides what syntax it can read. Your code is parsed in a sandbox, and never run.

## An example
Put this in cart.py, and run `ratchet init`.

```python
def total(items, member):
    result = 0
    for item in items:
        if item.on_sale and member:
            continue
        result += item.price * item.count
    return round(result, 2)
```

Now rename the file to billing.py and the function to `amount`, and add `or item.free` to the condition. `ratchet check` prints:

```text
billing.py:1: amount scores 5, over its allowance of 4, inherited from total in cart.py
  line 3      +1  for (1)
  line 4      +4  if at depth 1 (2), 'or' (1), 'and' mixed into 'or' (1)

1 offender among 1 function.
```

## Updating just your own files
A plain `update` records all that anyone has changed. To keep other people's lines out of your pull request, name your files:

```text
$ ratchet update --only cart.py --only fax.py
0 offenders among 5 functions.
Updated the baseline:
  lowered  total in cart.py from 5 to 4
  dropped  send in fax.py
```

Write each file as `check` prints it, relative to FOLDER. It can be any that `check` reads or that the baseline has entries for, such as one that you've deleted. If any is neither, nothing changes. The offenders and the exit code are still the whole project's.

Other files' entries always stay as they are. Nothing can tell a move from your deleting a function while someone else adds a similar one, so a move between files is saved only if you name both. If you name just one, the old entry stays, the function goes on inheriting its allowance and grants, and the run ends with:

```text
Not saved: owner in cart.py may have moved to subject in mail.py. Name both files to save it.
```

If a later function in the same file has the same name and structure as one that's waiting, and saving it would alter a waiting function's allowance or grants, it waits too, with its own `Not saved:` line.

## Exceptions
If that branch is really needed, put it on the record:

```text
$ ratchet grant --at billing.py:1 --reason "Free items"
billing.py:1: amount is allowed 5, up from 4
$ ratchet grants
billing.py:1: amount is allowed 5
  from 4 to 5: Free items
1 point granted to 1 function.
```

`--at` takes an offender's place as `check` prints it, and can be repeated. If any place isn't an offender's, or the reason is blank or has a line break, nothing changes. Write a reason that starts with a dash as `--reason=TEXT`. `grant` tightens and drops nothing, and exits with 0 even if other offenders remain.

A grant starts at the allowance before it, or at the limit for a new function, and a function can collect several. They go wherever its allowance goes, and are dropped with it. When the allowance falls, by `update` or by hand, the points above it are paid back: a grant that ended above it now ends at it, and one that started at or above it is gone.

A baseline without grants is saved as it always was. Versions from before `grant` refuse one that has any, so upgrade everywhere first.

## Auditing
Run `audit` beside `check`, to catch an allowance that was raised by hand, or a baseline that was deleted and made again. Take OLD from where your branch and main parted, or an allowance that main has lowered since then would show as your rise:

```text
$ git show "$(git merge-base main HEAD):complexity-baseline.json" > old.json
$ ratchet audit old.json
limit raised from 10 to 12
floor raised from 0 to 3
now excluded: legacy/
now skipped: p/a.py
cart.py:1: total is allowed 5, up from 4
  from 4 to 5: Free items
cart.py:9: tax is allowed 3, up from 1, unexplained
unused entry: big in b.py is allowed 30, unexplained
7 rises, 6 unexplained.
```

It reads the code that `check` reads, and pairs it with each of the two baselines. A rise is a function that's allowed more now than OLD allows it, where a new function has that baseline's limit. It's explained if the function's grants cover every point of it, and it's listed with those that end above OLD's allowance. A higher limit, a higher floor and a new exclusion are always unexplained. Offenders don't affect an audit.

An entry is unused if none of today's functions pairs with it. A function could come and take it later, so one that allows more than OLD's limit is an unexplained rise, whatever its grants. It's excused if OLD has an unused entry of that file and name that allows at least as much. Each of OLD's excuses only one, comparing highest with highest. A plain `update` clears unused entries.

A file is `now skipped` if OLD has an unused entry for it, and it's still there and isn't excluded, but a pyvenv.cfg or a symbolic link keeps it from being read. That's an unexplained rise too. The tool can't look behind a link that leaves the project, so it takes the file to be there, and may note on standard error that the link was denied. Code that's moved into a skipped place, such as a hidden folder or a virtual environment, looks deleted, and `audit` doesn't report it.

A function that was renamed and rewritten in steps may count as new against OLD, though `update` followed each step. It then has OLD's limit, and an allowance above that can show as an unexplained rise. The way out is to put OLD back as the baseline, and grant what `check` then reports. That includes any other grants made since OLD, so list those first.

## Policy
`init` takes these options, and saves them in the baseline. To change one later, edit that file. `audit` reports any change that loosens it.

| Option | Default | Meaning |
|-|-|-|
| `--limit N` | 10 | The allowance of a new function. |
| `--floor N` | 0 | No allowance is tightened below this, so simple functions have room to grow. |
| `--exclude PATTERN` | | Skips what matches, as in a .gitignore but without `!`. It can be repeated. |

## Scores
| Construct | Points |
|-|-|
| `if`, `for`, `while`, `except`, `match`, `a if b else c`, each `for` of a comprehension | 1, and 1 for each level of depth |
| `elif`, any `else` block, a `case`'s guard, a comprehension's `if` | 1 |
| A chain of `and`s or of `or`s, however long | 1 |
| Each `and` chain inside an `or`, or the reverse | 1 |

Parentheses and `not` don't end a chain, but anything else does, such as a call. `with`, `try`, `finally`, `lambda` and `class` cost nothing.

A function's body is at depth 0. Only some parts of a construct are deeper than the construct itself:

| Construct | At its own depth | One level deeper |
|-|-|-|
| `if`, `elif`, `while` | The condition | Each block, including the `else` block |
| `for` | The target, and what it loops over | The body and the `else` block |
| `try` | The body, the `finally` block, and the types that an `except` names | Each `except` block, and the `else` block |
| `match` | The subject | Each case's guard and block |
| `a if b else c` | `b` | `a` and `c` |
| A comprehension's `for` | The target, what it loops over, and its `if` filters | The next `for`, or after the last one, the element |
| `lambda` | The defaults | The body |
| `with`, an inner `class` | All of it | |
| An inner `def` | The decorators, defaults and annotations | |

So both comprehensions in `[x for x in a if any(y for y in x)]` are at depth 0, while in `[any(y for y in x) for x in a]` the inner one is at depth 1. The `async` forms and `except*` count as the plain ones do. The body of an inner `def` has its own score and allowance, and starts again at depth 0.

## Pairing
A function takes the allowance of the first of these that the baseline still has unpaired:
1. The same name in the same file, preferring the same structure and then the most alike. A stub and a non-stub pair only when neither has another partner left there.
2. Exactly the same structure, preferring the same name and then the same file.
3. The same name in another file, preferring the most alike.
4. A structure that's at least 50% alike, preferring the most alike.

A name includes the classes and functions around it, as in `Cart.total`. Structure is the body's syntax tree without names, literals or docstrings. A stub has the structure of a body that's only `...`, which a lone docstring has too, and `pass` doesn't. Likeness is estimated from a fingerprint, usually to within 10 percentage points. So a function that's renamed and edited at once may count as new, and for a short one, adding an `if` is enough. To avoid that, run `update` between the two.

Pairing can take an unrelated function for one that has moved:
- If a function is deleted, an unrelated one of the same name, such as another `main`, can take its allowance and its grants. That can also show as a rise in an audit, even if `update` dropped the old entry in between, since OLD still has it.
- If a function is moved and edited, an unrelated twin, with exactly its old structure, can take its entry and leave it counted as new.

## What's proved, and what isn't
The proofs start from what Python reports of each function and from its fingerprint, and they cover the runs that finish. They stop at the values that are handed over to be printed or saved.

The rules for the baseline, `update --only`, grants and audits all take pairing's word for which function is which. Pairing can take an unrelated function for one that has moved, if it has the same name or a similar structure, as short functions often do.

Proved of scores:
- The points of an account's lines add up to the score, and each line's reasons add up to its points. The reasons are just the function's own, each once and under its own line.
- A score doesn't depend on which lines the code is on.

Proved of pairing:
- A function that's only moved or renamed keeps its own allowance, if nothing else could be taken for it. That leaves out two cases: its old or new name belongs to another function in that file, or a twin of it hasn't stayed put. A twin has exactly the same structure. A function has stayed put if it has kept its file and its name, and that file defines the name only once.
- So does one that keeps its name, wherever it goes and however much it's edited. That leaves out the case where another function has its name, or its old or new structure, and hasn't stayed put.
- In every case, pairing follows the order above. An old and a new function that match are only kept apart if one of them has a partner that's at least as close, and two that don't match are never paired.
- Among one file's functions of one name, if an old and a new one are both stubs, or both aren't, at least one of them is paired with its own kind there.
- No old function passes its allowance to two.

Proved of the baseline:
- The first baseline allows each function its score, or the floor if that's more. The code that it was made from passes.
- Each function is judged by one old function's allowance, or else by the limit. `check` exits with 0 exactly when every score is within that, and only after it has read and judged every file that it found. It changes no file, and if it can't do the job, it exits with 2.
- The tightened baseline keeps the policy, and allows no function more than it was just judged by. It leaves no slack above the floor, takes away no points that are in use, and lowers nothing past the floor.
- `init` saves only that first baseline, and a plain `update` only the tightened form of the one that it replaces.
- If a file defines a name once, both before and after a plain update, that name's allowance doesn't rise. A property's getter and setter share a name, so this leaves them out.
- A second plain update of the same code changes nothing, and finds the same offenders.

Proved of `update --only`:
- It keeps the policy, and saves only what it worked out from the baseline that it replaces.
- A file that isn't named keeps every entry that it had, and gets no different one, whatever pairing takes for a move.
- Each entry that it saves is either an old one, unchanged, or what a plain update would save for a function that's in a named file, and is new or came from one.
- A move waits exactly when one of its files is named and the other isn't. A function that waits has its old entry kept.
- Every other function in a named file gets the entry that a plain update would give it, unless it waits for the move of an earlier twin with the same name and file.
- Naming every file, deleted ones included, gives the same baseline and the same changes as a plain update.

Proved of grants:
- A function holds only the grants of the one entry that its allowance comes from, so no two functions hold the same grant. The first baseline has none.
- An allowance that falls takes away just the granted points above it. The grants that are left keep their order, starts and reasons.
- A plain `update` saves no granted point that wasn't both granted and allowed before it, or that isn't allowed after it.
- Once its reason is accepted and the baseline and the code are read, a grant is refused exactly when one of its places isn't an offender's. It keeps the policy, and `grant` saves only what it worked out from the baseline that it replaces.
- `grants` and `audit` change no file.

Proved of audits:
- An audit finds each function that's allowed more than OLD allows it, with those of its grants that end above that, and finds no other. It calls a rise explained exactly when those grants cover every point.
- `audit` exits with 0 exactly when every rise is explained, neither the limit nor the floor is higher, OLD has every exclusion, and it lists no skipped file and no unused entry.
- If an audit passes, no unused entry allows more than OLD's limit, unless OLD has an unused one of that file and name that allows as much.
- Of the files that are found behind a pyvenv.cfg or a link, it lists just those for which OLD has an unused entry. Finding them is only tested.
- If none is found, a baseline that's audited against itself has no rise, whatever has become of the code.
- If a check and an audit both pass, every point that a function scores above what OLD allows it is covered by a grant that the audit lists for that function.
- The rules on scores cover only the functions that `check` reads today.

Only tested:
- The Python that reads the code, and that scores follow the tables above. So is the part of "comments never count" which says that they change nothing but line numbers. These are tried on drawn mixtures of all the constructs.
- That moving or renaming a function leaves its fingerprint as it was, that twins have the same score, which bodies are stubs, that fingerprints stay as they were saved, and how well they estimate likeness. "The same structure" means the same 64-bit hash of it.
- Who wins a tie in pairing, which is compared with a slow model, and that pairing always finishes.
- That a grant drops no entry, and that its own check (below) never stops it. These are tried on drawn projects that are full of twins and ties.
- Which names `update --only` accepts, and that it leaves out no file that you name.
- That `update --only` keeps entries in order, drops those of functions that are gone, adds no duplicates, and is never stopped by its own check (below).
- Just when a twin waits, and that it's saved if that alters nothing.
- Just which unused entries an audit lists, and that each of OLD's excuses only one. These are compared with a slow model.
- Printing, including that the printed points add up to the printed score, and the order in which rises and grants are listed.
- Finding the files, reading the options, and the exit codes of runs that don't fail, apart from the 0 of `check` and `audit`.
- That a saved baseline reads back the same, even after a crash, a disk fault or two runs at once, and that grants and updates that run at once lose none of each other's work.

Checked at run time:
- A baseline that's read has no negative allowance, limit or floor, no invalid pattern or reason, and no grants that are empty, overlap or are out of order.
- Before every grant is saved, the code is paired with the new baseline. Each function that was named has to be allowed exactly its score and hold one more grant, and every other has to have the allowance and the grants that it had.
- Before `update --only` saves, the code is paired with the new baseline too. Each function whose entry was updated has to have the allowance and the grants that a plain update would leave it, and every other those that it had.
- If either of those two checks fails, the program panics and saves nothing.

A run over 3.6 million lines, with 176,000 functions, took about a minute and 340 MB.
