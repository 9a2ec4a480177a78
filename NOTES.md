# Notes

## Open questions
- **Is the fallback one of the candidates?** Here it's a controller of its own, so that "a ruled-out candidate stays out" has no exception. To have its gains compete too, list them as a candidate as well.
- **Does a reset end the fallback's turn at once?** Here it doesn't. Leaving the fallback is a voluntary switch, which needs the stay and the margin.
- **Is the margin a difference or a ratio?** Here it's a difference between scores. All scores fade toward zero while the process is quiet, where a ratio would switch on noise.
- **Should a handover distrust a wild reading?** Here it doesn't. The new controller takes the error of its first command as real. If that was a sensor fault, the output swings when the fault clears, perhaps to the opposite limit, and integral action brings it back. Keeping a saturated output at its limit instead made the demo track worse.

## Rules that always hold
1. Exactly one controller is in charge, and it's never a ruled-out candidate.
2. A controller that isn't ruled out loses control only after its minimum stay, and only to a candidate that beats it by the margin.
3. A candidate that scores over the limit is ruled out, and stays out until I reset it.
4. The fallback takes over when no candidate remains, and at no other time.
5. A handover doesn't bump the output.
6. A call that's refused, such as one with a broken reading, changes nothing.
7. A reset changes only the candidate that it names, and leaves the output alone.
8. A wild reading doesn't lock ordinary ones out, or wind a controller up.

## Other rules
- Of candidates with equal scores, the earliest wins. A tie never unseats the one in charge, even with a margin of zero.
- Exactly the minimum stay, and exactly the margin, are enough. A score exactly at the limit isn't ruled out.
- The first controller has a minimum stay too. A refused sample doesn't count toward a stay.
- A bank may be empty, and the fallback then runs alone.
- Resetting a candidate that isn't ruled out changes nothing.
- Of several commands in one period, only the last accepted one affects later commands.
- A target that's raised beyond the actuator's reach is only scored as far as the applied output reveals it.
