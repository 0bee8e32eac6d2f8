# Notes

## Open questions about the spec
- **What may a new function score?** The spec doesn't say. It gets the baseline's `limit`, which is 10 unless `init --limit` set another.
- **May a simple function grow at all?** The spec says that scores don't rise, so by default even a rise from 0 to 1 offends. A team that finds this too strict can set a `floor`, below which no allowance is tightened.
- **Who inherits when a body is renamed and its old name is reused,** as by a thin wrapper? The spec pairs by name first, so the wrapper does, and the renamed body counts as new.

## Rules that must always hold
1. The points in a function's account add up exactly to its score.
2. Comments never affect a score.
3. Updating the baseline never raises an allowance.
4. One old function passes its allowance to at most one new function.
5. A function that's only moved or renamed keeps its allowance.
6. A check passes only if it read every file, and no function scores more than its allowance.
7. A run that fails or is killed never leaves a damaged baseline, or one made from part of the code.
