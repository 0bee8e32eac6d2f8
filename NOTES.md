# Notes

## Open questions about the spec
- **Does one of OLD's unused entries that's too low for the highest go on to excuse a lower one?** The ticket says "comparing highest with highest", so here it doesn't: against OLD's 12, unused namesakes of 30 and 11 are both listed. The other reading lists only the 30. The exit code is the same.
- **May `audit` look behind a symbolic link that leaves the project?** It would have to be allowed to read anything on the machine, which the ticket doesn't ask for. So it takes OLD's files behind such a link to be still there, and lists them as `now skipped` even if they're gone.

## Rules that must always hold
1. The points in a function's account add up exactly to its score.
2. Comments never affect a score.
3. Updating the baseline never raises an allowance.
4. One old function passes its allowance to at most one new function.
5. A function that's only moved or renamed keeps its allowance, and so does one that's moved and edited under the same name, unless a namesake or a twin is taken for it.
6. A check passes only if it read every file, and no function scores more than its allowance.
7. A run that fails or is killed never leaves a damaged baseline, or one made from part of the code.
8. A grant changes no other function's allowance.
9. If `check` and `audit` both pass, every point that a function scores above what OLD allows it is covered by a grant that `audit` printed.
10. A grant is held by one function at most, and no command but `grant` brings back points that were paid back.
11. Grants and updates that run at once lose none of each other's work.
12. `update --only` never adds, changes or removes an entry of a file that isn't named.
13. Naming every file, deleted ones included, saves and prints just what a plain `update` does.
14. A move that isn't saved keeps its allowance and grants.
15. Auditing an unchanged baseline finds no rise when code has only been deleted.

## Other rules
- Only a `def`'s body is scored. Code outside any function isn't, and an inner function's decorators and defaults count toward the function around it.
- Only regular files that end in .py are read. Hidden files and folders, virtual environments (folders with a pyvenv.cfg) and symbolic links are skipped.
- An `--exclude` pattern is relative to FOLDER, and not to the current folder. One that matches nothing isn't an error.
- If any file doesn't parse, every such file is named, and nothing is judged or saved.
- `init` never replaces a baseline, and `check` and `update` refuse one that's missing or damaged.
- `update` tightens even if there are offenders. They keep the allowance that they're over, and it exits with 1.
- `update` records a new function at its score (or the floor), so the limit is only its allowance until then.
- Raising the floor by hand raises no allowance, and a new function gets no more than the limit even if the floor is above that.
- `update` drops the allowance of a function that's gone. If the function comes back, it's new.
- An `--only` file is compared as text, as a place is (below), so `./cart.py` and folders are refused. Wrong ones are reported before any code is parsed. A file that has entries but is now excluded counts as deleted.
- `update --only` puts its entries where a plain `update` would, if the baseline is in order. If it isn't, as after a grant to a moved function, an entry that stays in its file keeps its place among the other files' entries.
- `update --only` also makes a twin wait if saving it would change which old entry a function of another name or structure inherits from, even one that allows the same. A move between two files that aren't named isn't listed.
- Twins, which are functions with exactly the same structure, can only be told apart by their names and files. Those that neither tells apart pair in the order of their files and lines, so they may trade allowances. Twins have the same score, so that only matters if their allowances differ, as after a grant to one of them.
- By default even a rise from 0 to 1 offends. Only a floor gives a simple function room to grow.
- If a body is renamed and its old name is reused, as by a thin wrapper, the wrapper inherits, and the body counts as new.
- A name is enough to follow a function to another file. So if one `main` is deleted and an unrelated one is added before the next update, the new one inherits.
- Functions of one name in one file are told apart only by their bodies, and not by decorators. If code moves from a property's getter to its setter, the allowance goes with it.
- `grant` saves an offender under today's file, name and structure, and leaves the other entries where they are. The exception is a twin of the same name that's earlier in the same file, which is saved too, with the allowance that it has, since it would otherwise take the grant.
- A place is compared as text, so `./cart.py:1` isn't `cart.py:1`, and every wrong one is named. If `check` replaces characters in a file's name, either spelling will do, and the printed one stands for every offender that's printed that way.
- A reason is saved as it's given, and one `grant` has one reason: if `--reason` is repeated, the last counts. A line break is any of Unicode's, and other control characters are replaced when it's printed.
- A baseline is damaged if a grant has no points or an invalid reason, or if a function's grants overlap or are out of order.
- Points that are paid back by hand stop counting at once, and leave the file at the next `grant`, or the next `update` that saves that entry.
- `audit` compares exclusions as text, and counts a repeated one once. A higher limit is also a rise for each function that neither baseline has.
- A grant that's already in OLD can explain a rise, as when an older baseline is put back, since `audit` prints it for the reader to judge.
- A file isn't `now skipped` if today's policy excludes it, or if it's a link inside the project that leads to no file.
