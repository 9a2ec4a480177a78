# Notes

## Open questions
- **Is the fallback one of the candidates?** Here it's a controller of its own, so that "a ruled-out candidate stays out" has no exception. To have its gains compete too, list them as a candidate as well.
- **Does a reset end the fallback's turn at once?** Here it doesn't. Leaving the fallback is a voluntary switch, which needs the stay and the margin.
- **Is the margin a difference or a ratio?** Here it's a difference between scores. All scores fade toward zero while the process is quiet, where a ratio would switch on noise.
- **May the output jump back just after a handover?** Here it does if the error does. The first command repeats the last output, and the second drops the part of it that's due to an error that has since gone. Keeping that part would be smoother, but one bad reading could then leave the output at a limit for minutes.
- **Should a wild reading be left out of the scores?** Here it isn't, and that cuts both ways. One that the output reacts to can rule out every candidate. One that it doesn't react to, as under manual control, looks like a large move of the target, and keeps bad tracking from being scored: after one reading of 65535, an oscillating candidate kept the demo's heater for 27 minutes instead of 41 seconds. A setting for the sensor's range could refuse such readings.
- **Should a reset count as an improvement on the fallback?** Here it can. It cuts the candidate's score to the limit, while the fallback remembers the same trouble in full. So a candidate with the fallback's own gains can take over as having outperformed it. Cutting the fallback's score too would make the candidate earn control, which might take long.
- **Should an unreachable target rule candidates out?** Here it can, starting with the gentlest, although none could do better. Asking the demo's heater for 90 degrees at a flow that allows 65 ruled out two of the three. Pausing the scores at a limit would spare them, but also one that swings between the limits.
- **Should a skipped command count as manual control?** Here it does, so a caller who asks for a command only every second period always gets the held output, and nothing is controlled. An explicit call for manual control would let that be refused.

## Rules that always hold
1. Exactly one controller is in charge, and it's never a ruled-out candidate.
2. A controller that isn't ruled out loses control only after its minimum stay, and only to a candidate that beats it by the margin.
3. A candidate that scores over the limit is ruled out, and stays out until I reset it.
4. The fallback takes over when no candidate remains, and at no other time.
5. A handover doesn't bump the output.
6. A call that's refused, such as one with a broken reading, changes nothing.
7. A reset changes only the candidate that it names, and leaves the output alone.
8. A wild reading doesn't lock ordinary ones out, or wind a controller up, even if it causes a handover.

## Other rules
- Of candidates with equal scores, the earliest wins. A tie never unseats the one in charge, even with a margin of zero.
- Exactly the minimum stay, and exactly the margin, are enough. A score exactly at the limit isn't ruled out.
- The first controller has a minimum stay too. A refused sample doesn't count toward a stay.
- A bank may be empty, and the fallback then runs alone.
- Resetting a candidate that isn't ruled out changes nothing.
- To the controller in charge, an applied output beyond a limit counts as that limit, in a start or a sample. Scores use it as it was given.
- If the caller applies more than a command asked for at a handover, the extra joins the integral term.
- Of several commands in one period, only the last accepted one affects later commands.
- A target that's raised beyond the actuator's reach is only scored as far as the applied output reveals it.
