# Complexity Ratchet

Scores how hard each Python function is to follow, and stops the scores from rising, even when functions are moved or renamed.

    ratchet init [FOLDER]     # saves today's scores in FOLDER/complexity-baseline.json. Commit that file
    ratchet check [FOLDER]    # lists the functions that score more than their allowance
    ratchet update [FOLDER]   # does the same, and lowers allowances to today's scores
    ratchet explain FILE      # accounts for the score of each function in one file

FOLDER is the current folder by default. The exit code is 0 if all is well, 1 if there are offenders, and 2 if the job couldn't be done, as when a file doesn't parse.

Build it with `stet build -o out/ratchet`, and keep out/ratchet.foreign beside it. That holds the Python (3.11 or later) that it was built with, which decides what syntax it can read. Your code is parsed in a sandbox, and never run.

## An example
Put this in cart.py, and run `ratchet init`.

```python
def total(items, member):
    result = 0
    for item in items:
        if item.on_sale and member:
            continue
        result += item.price * item.count
    return round(result, 2)
```

Now rename the file to billing.py and the function to `amount`, and add `or item.free` to the condition. `ratchet check` prints:

```text
billing.py:1: amount scores 5, over its allowance of 4, inherited from total in cart.py
  line 3      +1  for (1)
  line 4      +4  if at depth 1 (2), 'or' (1), 'and' mixed into 'or' (1)

1 offender among 1 function.
```

## Policy
`init` takes these options, and saves them in the baseline. To change one later, or to grant a function more, edit that file, where a reviewer will see it.

| Option | Default | Meaning |
|-|-|-|
| `--limit N` | 10 | The allowance of a new function. |
| `--floor N` | 0 | No allowance is tightened below this, so simple functions have room to grow. |
| `--exclude PATTERN` | | Skips what matches, as in a .gitignore but without `!`. It can be repeated. |

## Scores
| Construct | Points |
|-|-|
| `if`, `for`, `while`, `except`, `match`, `a if b else c`, each `for` of a comprehension | 1, and 1 for each level of depth |
| `elif`, any `else` block, a `case`'s guard, a comprehension's `if` | 1 |
| A chain of `and`s or of `or`s, however long | 1 |
| Each `and` chain inside an `or`, or the reverse | 1 |

Parentheses and `not` don't end a chain, but anything else does, such as a call. `with`, `try`, `finally`, `lambda` and `class` cost nothing.

A function's body is at depth 0. Only some parts of a construct are deeper than the construct itself:

| Construct | At its own depth | One level deeper |
|-|-|-|
| `if`, `elif`, `while` | The condition | Each block, including the `else` block |
| `for` | The target, and what it loops over | The body and the `else` block |
| `try` | The body, the `finally` block, and the types that an `except` names | Each `except` block, and the `else` block |
| `match` | The subject | Each case's guard and block |
| `a if b else c` | `b` | `a` and `c` |
| A comprehension's `for` | The target, what it loops over, and its `if` filters | The next `for`, or after the last one, the element |
| `lambda` | The defaults | The body |
| `with`, an inner `class` | All of it | |
| An inner `def` | The decorators, defaults and annotations | |

So both comprehensions in `[x for x in a if any(y for y in x)]` are at depth 0, while in `[any(y for y in x) for x in a]` the inner one is at depth 1. The `async` forms and `except*` count as the plain ones do. The body of an inner `def` has its own score and allowance, and starts again at depth 0.

## Pairing
A function takes the allowance of the first of these that the baseline still has unpaired:
1. The same name in the same file.
2. Exactly the same structure, preferring the same name and then the same file.
3. A structure that's at least 50% alike, preferring the same name and then the most alike.

Structure is the body's syntax tree without names, literals or docstrings. Likeness is estimated from a fingerprint, to within about 10 percentage points. So a function that's moved and much changed at once may count as new. To avoid that, run `update` between the two.

## What's proved, and what isn't
Proved, given what Python reports of each function:
- The points of an account's lines add up to the score, and each line's reasons add up to its points.
- A score doesn't depend on which lines the code is on.
- Every function that was read is judged by one old function's allowance, or else by the limit, and passes just if its score is within that. No old function passes its allowance to two.
- The tightened baseline keeps the policy, and allows no function more than it was just judged by. It leaves no slack above the floor, and takes away no points that are in use.
- If a file defines a name once, both before and after an update, that name's allowance doesn't rise.

Only tested:
- The Python that reads the code, including that comments change nothing but line numbers, and that scores follow the table above.
- That a moved or renamed function finds its own allowance. Pairing is compared with a slow model.
- Finding the files, printing, exit codes, and saving and reading the baseline, including under crashes, disk faults and two runs at once.

A run over 3.6 million lines, with 176,000 functions, took about a minute and 340 MB.
