# Complexity Ratchet

Scores how hard each Python function is to follow, and stops the scores from rising, even when functions are moved or renamed.

    ratchet init [FOLDER]     # saves today's scores in FOLDER/complexity-baseline.json. Commit that file
    ratchet check [FOLDER]    # lists the functions that score more than their allowance
    ratchet update [FOLDER]   # does the same, and lowers allowances to today's scores
    ratchet explain FILE      # accounts for the score of each function in one file

FOLDER is the current folder by default. The exit code is 0 if all is well, 1 if there are offenders, and 2 if the job couldn't be done, as when a file doesn't parse.

Build it with `stet build -o out/ratchet`, and keep out/ratchet.foreign beside it. That holds the Python (3.11 or later) that it was built with, which decides what syntax it can read. Your code is parsed in a sandbox, and never run.

## An example
Put this in cart.py, and run `ratchet init`.

```python
def total(items, member):
    result = 0
    for item in items:
        if item.on_sale and member:
            continue
        result += item.price * item.count
    return round(result, 2)
```

Now rename the file to billing.py and the function to `amount`, and add `or item.free` to the condition. `ratchet check` prints:

```text
billing.py:1: amount scores 5, over its allowance of 4, inherited from total in cart.py
  line 3      +1  for (1)
  line 4      +4  if at depth 1 (2), 'or' (1), 'and' mixed into 'or' (1)

1 offender among 1 function.
```

## Policy
`init` takes these options, and saves them in the baseline. To change one later, or to grant a function more, edit that file, where a reviewer will see it.

| Option | Default | Meaning |
|-|-|-|
| `--limit N` | 10 | The allowance of a new function. |
| `--floor N` | 0 | No allowance is tightened below this, so simple functions have room to grow. |
| `--exclude PATTERN` | | Skips what matches, as in a .gitignore but without `!`. It can be repeated. |

## Scores
| Construct | Points |
|-|-|
| `if`, `for`, `while`, `except`, `match`, `a if b else c`, each `for` of a comprehension | 1, and 1 for each level of depth |
| `elif`, any `else` block, a `case`'s guard, a comprehension's `if` | 1 |
| A chain of `and`s or of `or`s, however long | 1 |
| Each `and` chain inside an `or`, or the reverse | 1 |

Parentheses and `not` don't end a chain, but anything else does, such as a call. `with`, `try`, `finally`, `lambda` and `class` cost nothing.

A function's body is at depth 0. Only some parts of a construct are deeper than the construct itself:

| Construct | At its own depth | One level deeper |
|-|-|-|
| `if`, `elif`, `while` | The condition | Each block, including the `else` block |
| `for` | The target, and what it loops over | The body and the `else` block |
| `try` | The body, the `finally` block, and the types that an `except` names | Each `except` block, and the `else` block |
| `match` | The subject | Each case's guard and block |
| `a if b else c` | `b` | `a` and `c` |
| A comprehension's `for` | The target, what it loops over, and its `if` filters | The next `for`, or after the last one, the element |
| `lambda` | The defaults | The body |
| `with`, an inner `class` | All of it | |
| An inner `def` | The decorators, defaults and annotations | |

So both comprehensions in `[x for x in a if any(y for y in x)]` are at depth 0, while in `[any(y for y in x) for x in a]` the inner one is at depth 1. The `async` forms and `except*` count as the plain ones do. The body of an inner `def` has its own score and allowance, and starts again at depth 0.

## Pairing
A function takes the allowance of the first of these that the baseline still has unpaired:
1. The same name in the same file, preferring the same structure and then the most alike.
2. Exactly the same structure, preferring the same name and then the same file.
3. The same name in another file, preferring the most alike.
4. A structure that's at least 50% alike, preferring the most alike.

A name includes the classes and functions around it, as in `Cart.total`. Structure is the body's syntax tree without names, literals or docstrings. Likeness is estimated from a fingerprint, usually to within 10 percentage points. So a function that's renamed and edited at once may count as new, and for a short one, adding an `if` is enough. To avoid that, run `update` between the two.

## What's proved, and what isn't
The proofs start from what Python reports of each function and from its fingerprint, and they cover the runs that finish. They stop at the values that are handed over to be printed or saved.

Proved of scores:
- The points of an account's lines add up to the score, and each line's reasons add up to its points. The reasons are just the function's own, each once and under its own line.
- A score doesn't depend on which lines the code is on.

Proved of pairing:
- A function that's only moved or renamed keeps its own allowance, if nothing else could be taken for it. That leaves out two cases: its old or new name belongs to another function in that file, or it has a twin (a function of exactly the same structure) that hasn't stayed put under a name that its file defines once.
- So does one that keeps its name, wherever it goes and however much it's edited. That leaves out the case where another function has its name, or its old or new structure, and hasn't stayed put in that way.
- In every case, pairing follows the order above. An old and a new function that match are only kept apart if one of them has a partner that's at least as close, and two that don't match are never paired.
- No old function passes its allowance to two.

Proved of the baseline:
- The first baseline allows each function its score, or the floor if that's more. The code that it was made from passes.
- Each function is judged by one old function's allowance, or else by the limit. `check` gives its 0 just if every score is within that, and only after it has read and judged every file that it found. It changes no file, and if it fails, it exits with 2.
- The tightened baseline keeps the policy, and allows no function more than it was just judged by. It leaves no slack above the floor, takes away no points that are in use, and lowers nothing past the floor.
- `init` saves only that first baseline, and `update` only the tightened form of the one that it replaces.
- If a file defines a name once, both before and after an update, that name's allowance doesn't rise. A property's getter and setter share a name, so this leaves them out.
- A second update of the same code changes nothing, and finds the same offenders.

Only tested:
- The Python that reads the code, and that scores follow the tables above. So is the part of "comments never count" which says that they change nothing but line numbers. These are tried on drawn mixtures of all the constructs.
- That moving or renaming a function leaves its fingerprint as it was, that twins have the same score, that fingerprints stay as they were saved, and how well they estimate likeness. "The same structure" means the same 64-bit hash of it.
- Who wins a tie in pairing, which is compared with a slow model, and that pairing always finishes.
- Printing, including that the printed points add up to the printed score.
- Finding the files, reading the options, and the exit codes of runs that don't fail, apart from `check`'s 0.
- That a saved baseline reads back the same, even after a crash, a disk fault or two runs at once.

Checked at run time: a baseline that's read has no negative allowance, limit or floor, and no invalid pattern.

A run over 3.6 million lines, with 176,000 functions, took about a minute and 340 MB.
