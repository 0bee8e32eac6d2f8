# Complexity Ratchet

`ratchet` is a command that keeps a Python project from getting harder to follow. It gives each function a *score* for its branches, nesting and mixed conditions, and fails if a score rises, even when the function has been moved or renamed. You don't have to simplify any code before you start.

The scores are saved in a *baseline*, which is a file that you commit. It has an *entry* for each function, with the most that the function may score, which is its *allowance*. A function that scores more than that is an *offender*. As you simplify the code, you lower the allowances to match.

## Getting started
You need Stet and Python 3.11 or later. Build the program in this folder, and then go to an empty one. If you install it elsewhere, keep out/ratchet.foreign beside it, since that holds its Python.

```sh
stet build -o out/ratchet
export PATH="$PWD/out:$PATH"
cd "$(mktemp -d)"
```

Write a function, and save the first baseline with `init`. The *limit* that it mentions is the allowance of any function that you add later.

```sh
cat > cart.py <<'END'
def total(items, member):
    result = 0
    for item in items:
        if item.on_sale and member:
            continue
        result += item.price * item.count
    return round(result, 2)
END
ratchet init
```
```text
Saved a baseline of 1 function, with 0 above the limit of 10.
```

Now move the function, rename it and add to its condition. `check` still recognizes it, accounts for its score line by line, and exits with 1. This is the command to run on every pull request.

```sh
sed 's/total/amount/; s/and member/and member or item.free/' cart.py > billing.py
rm cart.py
ratchet check
```
```text
billing.py:1: amount scores 5, over its allowance of 4, inherited from total in cart.py
  line 3      +1  for (1)
  line 4      +4  if at depth 1 (2), 'or' (1), 'and' mixed into 'or' (1)

1 offender among 1 function.
```

Simplify the condition instead, and run `update` so that the score can't go back up.

```sh
sed -i.bak 's/ and member or item.free//' billing.py
ratchet update
```
```text
0 offenders among 1 function.
Updated the baseline:
  followed total in cart.py to amount in billing.py
  lowered  amount in billing.py from 4 to 3
```

## Commands
| Command | What it does |
|-|-|
| `ratchet init [FOLDER]` | Saves the first baseline, as FOLDER/complexity-baseline.json. |
| `ratchet check [FOLDER]` | Lists the offenders. |
| `ratchet update [FOLDER]` | Lists them too, and brings the baseline up to date without raising any allowance. |
| `ratchet explain FILE` | Accounts for the score of each function in one file. |
| `ratchet grant --at FILE:LINE --reason TEXT [FOLDER]` | Makes an exception for an offender, and records why. |
| `ratchet grants [FOLDER]` | Lists the exceptions. |
| `ratchet audit OLD [FOLDER]` | Lists what's allowed now that the earlier baseline OLD didn't allow. |

FOLDER is the current folder by default. Your code is parsed in a sandbox, and is never run. The exit code is 0 if all is well, 1 if `check`, `update` or `audit` finds something wrong, and 2 if the job couldn't be done, as when a file doesn't parse.

`init` takes three options, which it saves in the baseline as its *policy*. To change one later, edit that file.

| Option | Default | Meaning |
|-|-|-|
| `--limit N` | 10 | A new function may score this much. |
| `--floor N` | 0 | No allowance is lowered below this *floor*, so simple functions have room to grow. |
| `--exclude PATTERN` | | Files that match aren't read. It works as in a .gitignore but without `!`, and can be repeated. |

## Scores
A function's score is the sum of these points, where *depth* is how deeply the construct is nested.

| Construct | Points |
|-|-|
| `if`, `for`, `while`, `except`, `match`, `a if b else c`, each `for` of a comprehension | 1, and 1 for each level of depth |
| `elif`, any `else` block, a `case`'s guard, a comprehension's `if` | 1 |
| A chain of `and`s or of `or`s, however long | 1 |
| Each `and` chain inside an `or`, or the reverse | 1 |

Parentheses and `not` don't end a chain, but anything else does, such as a call. `with`, `try`, `finally`, `lambda` and `class` cost nothing.

A function's body is at depth 0. Only some parts of a construct are deeper than the construct itself:

| Construct | At its own depth | One level deeper |
|-|-|-|
| `if`, `elif`, `while` | The condition | Each block, including the `else` block |
| `for` | The target, and what it loops over | The body and the `else` block |
| `try` | The body, the `finally` block, and the types that an `except` names | Each `except` block, and the `else` block |
| `match` | The subject | Each case's guard and block |
| `a if b else c` | `b` | `a` and `c` |
| A comprehension's `for` | The target, what it loops over, and its `if` filters | The next `for`, or after the last one, the element |
| `lambda` | The defaults | The body |
| `with`, an inner `class` | All of it | |
| An inner `def` | The decorators, defaults and annotations | |

So both comprehensions in `[x for x in a if any(y for y in x)]` are at depth 0, while in `[any(y for y in x) for x in a]` the inner one is at depth 1. The `async` forms and `except*` count as the plain ones do. The body of an inner `def` has its own score and allowance, and starts again at depth 0.

## Pairing
*Pairing* decides which entry belongs to which of today's functions. It goes by their files, names and structures.

A *name* includes the classes and functions around it, as in `Cart.total`. A *structure* is the body's syntax tree without names, literals or docstrings, and the baseline keeps a short *fingerprint* of it. Functions with exactly the same structure are *twins*. A *stub* is a function whose body is only `...` or a docstring, but not `pass`.

A function takes the first of these entries that's still unpaired, and is new if there's none:
1. One with the same name in the same file, preferring the same structure and then the most alike. A stub and a non-stub pair only when neither has another partner left there.
2. One with exactly the same structure, preferring the same name and then the same file.
3. One with the same name in another file, preferring the most alike.
4. One whose structure is at least 50% alike, preferring the most alike.

## Updating just your own files
A plain `update` records all that anyone has changed. To keep other people's entries out of your pull request, name your files as `check` prints them, including any that you've deleted:

```text
$ ratchet update --only cart.py --only fax.py
```

A move between files is saved only if you name both, since it looks the same as your deleting a function while someone else adds a similar one. Otherwise the move *waits*: the function keeps its old entry, and a `Not saved:` line says so. A later twin with the same name and file may have to wait with it.

## Exceptions
If an offender really needs its extra points, give it a *grant*, which raises its allowance to its score and records the reason. In the first example, you could have done this instead of simplifying `amount`:

```text
$ ratchet grant --at billing.py:1 --reason "Free items"
billing.py:1: amount is allowed 5, up from 4
```

`--at` takes an offender's place as `check` prints it, and can be repeated. A function can collect several grants, and they go wherever its allowance goes. When the allowance falls, the granted points above it are *paid back*, which means that they're gone.

## Auditing
Run `audit` beside `check`, to catch an allowance that was raised by hand, or a baseline that was deleted and made again. Take OLD from where your branch and main parted, or an allowance that main has lowered since then would look as if you had raised it:

```text
$ git show "$(git merge-base main HEAD):complexity-baseline.json" > old.json
$ ratchet audit old.json
limit raised from 10 to 12
now skipped: p/a.py
cart.py:1: total is allowed 5, up from 4
  from 4 to 5: Free items
cart.py:9: tax is allowed 3, up from 1, unexplained
unused entry: big in b.py is allowed 30, unexplained
5 rises, 4 unexplained.
```

Each thing that it lists is a *rise*, and it exits with 1 if any is unexplained. There are four kinds, and only the first can be explained:
- A function is allowed more than OLD allows it. That's *explained* if its grants cover every added point.
- The policy has a higher limit, a higher floor or a new exclusion.
- A file is *skipped*, which means that it's still there, but a pyvenv.cfg or a symbolic link now hides functions that OLD has.
- An entry is *unused*, which means that no function pairs with it, and it allows more than OLD's limit. A function could come and take it later. It's excused if OLD has an unused one of that file and name that allows as much. A plain `update` clears unused entries.

## Limits
- **A function that's renamed and edited at once may count as new.** Likeness is only estimated, usually to within 10 percentage points, and for a short function, adding an `if` is enough. To avoid that, run `update` between the two changes.
- **Pairing can take an unrelated function for one that has moved.** If you delete one `main` and add another, the new one inherits its allowance and grants. That can show as a rise in an audit, even if `update` dropped the entry in between. An unrelated twin can also take the entry of a function that's moved and edited, which then counts as new.
- **An audit can lose track of a function that was renamed and rewritten in steps,** and call its allowance an unexplained rise. To get past that, list your grants, put OLD back as the baseline, and grant what `check` then reports.
- **An audit doesn't report code that's moved to where it isn't read,** such as a hidden folder or a virtual environment, since that looks deleted. Nor can it look behind a link that leaves the project, so it lists OLD's files there as skipped even if they're gone.
- **Two `--only` updates of different files conflict in git** if their entries are neighboring lines.
- **A run that's cut off ends untidily.** If the Python process is killed, the run exits with 101. An interrupted `update` can leave a hidden file until the next one. Neither harms the baseline.
- **The program only reads the syntax of the Python that it was built with.**
- **Versions from before `grant` refuse a baseline that has grants,** so upgrade everywhere first.
- **Every run reads the whole project.** One over 3.6 million lines, with 176,000 functions, took about a minute and 340 MB.

## What's proved, and what's only tested
Stet proves the rules below for every input, in the runs that finish. The proofs start from what Python reports of each function and from its fingerprint, and stop at the values that are handed over to be printed or saved. Those about allowances take pairing's word for which function is which.

These are proved:
- **Scores.** The points in a function's line-by-line account add up to its score, and are its own. A score doesn't depend on which lines the code is on.
- **Pairing.** It follows the order above, and no entry passes to two functions. A function that's only moved or renamed keeps its allowance, and so does one that's edited but keeps its name, as long as no other function could be taken for it by name or structure.
- **`init`.** It allows each function its score, or the floor if that's more, so the code passes.
- **`check`.** It exits with 0 exactly when every score is within its allowance, and only after judging every file that it found. It exits with 2 if it can't do the job. Like `grants` and `audit`, it changes no file.
- **A plain `update`.** It keeps the policy and raises no allowance. It leaves no slack above the floor, takes no points that are in use, and lowers nothing past the floor. A second update of the same code changes nothing.
- **`update --only`.** A file that isn't named keeps every entry, and gets no different one. A move waits exactly when just one of its files is named, and its old entry is kept. Every other function in a named file gets the entry that a plain update would give it, unless it waits with a twin. Naming every file gives the same baseline as a plain update.
- **Grants.** No two functions hold the same grant. An allowance that falls takes away just the granted points above it, and a plain update never brings one back. Once its reason is accepted and the files are read, a grant is refused exactly when one of its places isn't an offender's.
- **`audit`.** It finds just the functions that are allowed more than OLD allows them, and exits with 0 exactly when all that it lists is explained. If it passes, the policy is no looser, and each unused entry is within OLD's limit or has a match in OLD that allows as much. If `check` passes too, every point that a function scores above what OLD allows it is covered by a grant that the audit lists. A baseline that's audited against itself has no rise unless a file is skipped.

These are checked on every run:
- A baseline that's read has no negative number, no invalid pattern or reason, and no grants that are empty, overlap or are out of order.
- Before `grant` or `update --only` saves, it pairs the code with the new baseline. If any function would have another allowance or other grants than it should, the program panics and saves nothing.

These are only tested:
- The Python code reads functions correctly, scores follow the tables above, and comments change nothing but line numbers.
- Fingerprints survive moves, renames and new releases, tell stubs apart, and estimate likeness well. Twins have the same score. "The same structure" means the same 64-bit hash of it.
- Pairing always finishes, and breaks ties as a slow model does.
- `update --only` accepts the right names and leaves none of them out. It keeps entries in order, drops those of functions that are gone, and follows NOTES.md on when a twin waits.
- A grant drops no entry, and the check before saving never stops `grant` or `update --only`.
- An audit finds the skipped files, and lists just the right unused entries.
- The right files are found, the options are read properly, and the output and the other exit codes are right.
- A saved baseline reads back the same, even after a crash or a disk fault, and runs at the same time lose none of each other's work.

NOTES.md has the finer rules, and AGENTS.md says where things are in the code.
