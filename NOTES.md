# Notes

## Open questions about the spec
- **What may a new function score?** The spec doesn't say. It gets the baseline's `limit`, which is 10 unless `init --limit` set another.
- **May a simple function grow at all?** The spec says that scores don't rise, so by default even a rise from 0 to 1 offends. A team that finds this too strict can set a `floor`, below which no allowance is tightened.
- **Who inherits when a body is renamed and its old name is reused,** as by a thin wrapper? The spec pairs by name first, so the wrapper does, and the renamed body counts as new.
- **Is a name enough to follow a function to another file?** The spec pairs by name, and stops a moved function's score from rising, so it is. But if one `main` is deleted and an unrelated one is added before the next update, the new one inherits too. The alternative is to ask for resemblance as well, which lets a short function get worse as it moves.
- **Should a short function that's renamed and edited at once still be followed?** It needs to be 50% alike, and two in five of the standard library's functions aren't after gaining `if a is None: return None`. They count as new, so their scores can rise to the limit. A lower bar would follow more of them, and let more strangers inherit.
- **Should functions of one name in one file be told apart by more than their bodies?** The spec pairs by name and then by resemblance, so decorators aren't looked at. If code moves from a property's getter to its setter, the allowance goes with it, and the setter's score can rise. If an overloaded function is wholly rewritten as one of its stubs is removed, it can get that stub's allowance. The alternative is names such as `Cart.total.setter`, which saved baselines don't have.

## Rules that must always hold
1. The points in a function's account add up exactly to its score.
2. Comments never affect a score.
3. Updating the baseline never raises an allowance.
4. One old function passes its allowance to at most one new function.
5. A function that's only moved or renamed keeps its allowance, and so does one that's moved and edited under the same name, unless a namesake or a twin is taken for it.
6. A check passes only if it read every file, and no function scores more than its allowance.
7. A run that fails or is killed never leaves a damaged baseline, or one made from part of the code.

## Other rules
- Only a `def`'s body is scored. Code outside any function isn't, and an inner function's decorators and defaults count toward the function around it.
- Only regular files that end in .py are read. Hidden files and folders, virtual environments (folders with a pyvenv.cfg) and symbolic links are skipped.
- An `--exclude` pattern is relative to FOLDER, and not to the current folder. One that matches nothing isn't an error.
- If any file doesn't parse, every such file is named, and nothing is judged or saved.
- `init` never replaces a baseline, and `check` and `update` refuse one that's missing or damaged.
- `update` tightens even if there are offenders. They keep the allowance that they're over, and it exits with 1.
- `update` records a new function at its score (or the floor), so the limit is only its allowance until then.
- Raising the floor by hand raises no allowance, and a new function gets no more than the limit even if the floor is above that.
- `update` drops the allowance of a function that's gone. If the function comes back, it's new.
- Twins, which are functions with exactly the same structure, can only be told apart by their names and files. Those that neither tells apart pair in the order of their files and lines, so they may trade allowances. Twins have the same score, so that only matters if their allowances differ, as after a grant by hand.
