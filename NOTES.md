# Notes

## Rules that must always hold
1. The points in a function's account add up exactly to its score.
2. Comments never affect a score.
3. Updating the baseline never raises an allowance, and no command but `grant` brings back points that were paid back.
4. One old function passes its allowance and its grants to at most one new function.
5. A function that's only moved or renamed keeps its allowance and its grants, whether or not the move is saved. So does one that's moved and edited under the same name, unless a namesake or a twin is taken for it.
6. A check passes only if it read every file, and no function scores more than its allowance.
7. A run that fails or is killed never leaves a damaged baseline, or one made from part of the code.
8. Grants and updates that run at once lose none of each other's work.
9. A grant changes no other function's allowance.
10. `update --only` never adds, changes or removes an entry of a file that isn't named. If every file is named, deleted ones included, it saves and prints just what a plain `update` does.
11. If `check` and `audit` both pass, every point that a function scores above what OLD allows it is covered by a grant that `audit` printed.
12. Auditing an unchanged baseline finds no rise when code has only been deleted.

## Other rules
These are the ones that neither SPEC.md nor README.md gives.

### Reading the code and the baseline
- Only a `def`'s body is scored, and code outside any function isn't.
- Only regular files that end in .py are read. Hidden files and folders, virtual environments (folders with a pyvenv.cfg) and symbolic links aren't.
- An `--exclude` pattern is relative to FOLDER, and not to the current folder. One that matches nothing isn't an error.
- If any file doesn't parse, every such file is named, and nothing is judged or saved.
- `init` never replaces a baseline, and the commands that need one refuse one that's missing or damaged. If FOLDER itself is missing, `update` says so in the system's words, while the others report a missing baseline.
- `--only` takes a file that `check` reads or that the baseline has entries for, and `--at` takes an offender's place. Both are relative to FOLDER and compared as text, so `./cart.py` isn't `cart.py` and a folder is refused. If any is wrong, every wrong one is named and nothing changes. Wrong files are reported before any code is parsed.
- If `check` replaces characters in a file's name, either spelling will do, and the printed one stands for every file that's printed that way.

### Pairing
- Twins that neither their names nor their files tell apart pair in the order of their files and lines, so they may trade allowances. Twins have the same score, so that only matters if their allowances differ, as after a grant to one of them.
- If a body is renamed and its old name is reused, as by a thin wrapper, the wrapper inherits, and the body counts as new.
- Functions of one name in one file are told apart only by their bodies, and not by decorators. If code moves from a property's getter to its setter, the allowance goes with it.

### Updates
- `update` tightens even if there are offenders, who keep the allowance that they're over. With `--only`, the offenders and the exit code are still the whole project's.
- `update` records a new function at its score or the floor, but never above the limit, which is only its allowance until then. Without a floor, even a rise from 0 to 1 then offends. Raising the floor by hand raises no allowance.
- `update` drops the entry of a function that's gone, along with its grants. If the function comes back, it's new.
- For `update --only`, a file that has entries but is now excluded counts as deleted, and a move between two files that aren't named isn't listed.
- `update --only` puts its entries where a plain `update` would, if the baseline is in order. If it isn't, as after a grant to a moved function, an entry that stays in its file keeps its place among the other files' entries.
- A twin that comes after a waiting function, with the same name and file, waits too if saving it would alter a waiting function's allowance or grants. It also waits if saving it would change which old entry a function of another name or structure inherits from, even one that allows the same. It has its own `Not saved:` line.

### Grants
- A grant starts at the allowance before it, or at the limit for a new function. `grant` tightens and drops nothing, and exits with 0 even if other offenders remain.
- `grant` saves an offender under today's file, name and structure, and leaves the other entries where they are. The exception is a twin of the same name that's earlier in the same file, which is saved too, with the allowance that it has, since it would otherwise take the grant.
- A reason is refused if it's blank or has any of Unicode's line breaks. It's saved as it's given, and other control characters are replaced when it's printed. If `--reason` is repeated, the last counts, and one that starts with a dash is written `--reason=TEXT`.
- When an allowance falls, a grant that ended above it now ends at it, and one that started at or above it is gone. Points that are paid back by hand stop counting at once, and leave the file at the next `grant`, or the next `update` that saves that entry.
- An entry without grants is saved without that field, so that versions from before `grant` can read it.

### Audits
- `audit` pairs the code that `check` reads with each of the two baselines, and a function that one of them lacks has that one's limit. So a higher limit is also a rise for each function that neither has. Offenders don't affect an audit.
- `audit` compares exclusions as text, and counts a repeated one once.
- A function's rise is listed with those of its grants that end above OLD's allowance. A grant that's already in OLD can explain a rise, as when an older baseline is put back, since `audit` prints it for the reader to judge.
- Grants don't excuse an unused entry. Each of OLD's excuses only one of its file and name, comparing highest with highest, so against OLD's 12, unused namesakes of 30 and 11 are both listed.
- A file is `now skipped` only if OLD has an unused entry for it. It isn't if today's policy excludes it, or if it's a link inside the project that leads to no file. For a link that leaves the project, `audit` may note on standard error that it was denied.
