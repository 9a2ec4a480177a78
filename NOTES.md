# Notes

## Open questions
- Does "integral action" in rules 8 and 17 include the carryover's passing into the integral term? I took it to, since the ticket keeps that and fixes the rate of fading. So a bad reading leaves the usual share of the change that it made in the output, and while a carryover lasts, that can be more than `integral × period × error`. Say that (2.5, 0.125) hands over at an error of 10, and the first reading after the repeat is wrongly on target. The next command of (0.35, 0.0175) is then 1.26 lower, and not 0.175. That of (0, 0.01), which takes in its whole carryover in that one period, is 26.35 lower, and not 0.1.

## Rules that always hold
Scores and "ruled out" are those of the present band, unless a rule names another. A sample that changes band counts in the new one.

1. Exactly one controller is in charge, and a candidate is never in charge in a band where it's ruled out.
2. A controller that isn't ruled out loses control only after its minimum stay, and only to a candidate that beats it by the margin.
3. A candidate that scores over the limit in a band, or that I rule out there by hand, is out at once. It stays out until I reset it there, however well it scores.
4. The fallback takes over when no candidate remains, and at no other time.
5. A handover doesn't bump the output, even at a change of band or between samples. The output may jump back afterward if the error does.
6. A call that's refused, such as one with a broken reading, changes nothing. The one exception is rule 16.
7. A reset changes only the candidate that it names, and leaves the output alone. The one exception is that letting a ruled-out candidate back in also cuts the fallback's score in that band to the limit, if it was higher.
8. A wild reading doesn't lock ordinary ones out. A reading inside my sensor's range leaves no more in the integral term than plain integral action does, even if it causes a handover.
9. A reading outside my sensor's range changes nothing, then or later. The one exception is rule 16.
10. Once a spell has paused the scoring, staying at that limit rules nobody out in any band, however long it lasts. A pause for settling makes no such promise.
11. A candidate with the fallback's own gains never takes over from the fallback, whatever I reset and whenever.
12. No sample or reset in one band changes another band's scores, or who is ruled out there.
13. With no boundaries and no loads, every answer is that of a supervisor without bands.
14. Ruling a candidate out by hand changes no score and no mean. It rules nobody else out, and nobody in another band.
15. A broken load in a sample is the same as no load.
16. A refused sample cancels every command since the last accepted sample or the start, whichever controller gave it. So after it, one accepted sample with no command makes the next command repeat my output.
17. Between a repeat and the next takeover, bad readings leave no more behind than integral action does, however far off target the process is.

## Other rules
- The fallback is a controller of its own. To have its gains compete too, list them as a candidate as well.
- Leaving the fallback is a voluntary switch, which needs the stay and the margin, even after a reset.
- The margin is a difference between scores, and not a ratio.
- A period with no command counts as manual control.
- Of a command's or a sample's errors, `not_finite` comes first, then `out_of_range`, then `too_large`, whichever of its numbers is at fault.
- Gains with no integral action are refused, and so are gains of mixed direction, in one controller or across the bank.
- Of candidates with equal scores, the earliest wins. A tie never unseats the one in charge, even with a margin of zero.
- Exactly the minimum stay, and exactly the margin, are enough. A score exactly at the limit isn't ruled out.
- The first controller has a minimum stay too. A refused sample doesn't count toward a stay.
- A bank may be empty, and the fallback then runs alone.
- A reset cuts the fallback's score whoever is in charge, and even if the candidate's own score has already faded below the limit.
- If the caller applies more than a command asked for at a handover, the extra joins the integral term.
- Of several commands in one period, only the last accepted one affects later commands.
- A target that's raised beyond the actuator's reach is only scored as far as the applied output reveals it.
- A sample that would overflow a score is refused even while scoring is paused, so that rule 8 holds.
- A load is compared with the boundary plus or minus the deadband, as floating point rounds that sum. So 4.1 is 0.1 above 4.
- A refused sample neither changes band nor counts toward settling. An accepted one with no load does count toward it.
- Ruling out the candidate in charge hands control over within that call, which returns the handover, so that rule 1 holds. Ruling out any other leaves even a switch that's due for the next sample.
- After such a handover, commands go on as if it had come at the latest sample, or at the start. So one that's asked for again in the same period repeats the last output that was reported, and not the old controller's command.
- If the old controller's command is the period's last, the period isn't manual control, and commands go on as if the handover had come at the sample that ends it.
- A stay that begins between samples counts the next sample as a whole period.
