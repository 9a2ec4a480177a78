# Notes

## Rules that always hold
Scores and "ruled out" are those of the present band, unless a rule names another. A sample that changes band counts in the new one.

1. Exactly one controller is in charge, and a candidate is never in charge in a band where it's ruled out. The fallback takes over when no candidate remains, and at no other time.
2. A controller that isn't ruled out loses control only after its minimum stay, and only to a candidate that beats it by the margin. A candidate with the fallback's own gains never takes over from the fallback, whatever I reset and whenever.
3. A candidate that scores over the limit in a band, or that I rule out there by hand, is out at once. It stays out until I reset it there, however well it scores.
4. Ruling a candidate out by hand changes no score and no mean, and rules nobody else out.
5. A reset changes only the candidate that it names, and leaves the output alone. The one exception is that letting a ruled-out candidate back in also cuts the fallback's score in that band to the limit, if it was higher.
6. No sample, reset or ruling out in one band changes another band's scores, or who is ruled out there.
7. Once a spell has paused the scoring, staying at that limit rules nobody out in any band, however long it lasts. A pause for settling makes no such promise.
8. A handover doesn't bump the output, even at a change of band or between samples. The output may jump back afterward if the error does.
9. A call that's refused, such as one with a reading that's broken or outside my sensor's range, changes nothing, then or later. The one exception is that a refused sample cancels every command since the last accepted sample or the start, whichever controller gave it. So after it, one accepted sample with no command makes the next command repeat my output.
10. A broken load in a sample is the same as no load.
11. A wild reading doesn't lock ordinary ones out.
12. A reading inside my sensor's range leaves no more in the integral term than integral action does, even if it causes a handover. Between a repeat and the next takeover, bad readings leave nothing else behind, however far off target the process is. Integral action includes the carryover's passing into the integral term, so while a carryover lasts, a reading can leave more than `integral × period × error`.

## Other rules
- The fallback is a controller of its own. To have its gains compete too, list them as a candidate as well.
- A setup's errors come in this order: the settings as they're declared, the fallback, each candidate in turn, and the start.
- The period, the averaging time, the memory and the tolerance have to be more than zero, and the tolerance's square has to be finite and more than zero. The stay, the margin, the score limit, the deadband and the settling time have to be zero or more, and the deadband has to be finite. A range's low end has to be below its high end.
- Of a command's or a sample's errors, `not_finite` comes first, then `out_of_range`, then `too_large`, whichever of its numbers is at fault.
- A tie never unseats the one in charge, even with a margin of zero.
- Exactly the minimum stay, and exactly the margin, are enough. A score exactly at the limit isn't ruled out.
- The first controller has a minimum stay too. A stay that begins between samples counts the next sample as a whole period.
- A reset cuts the fallback's score whoever is in charge, and even if the candidate's own score has already faded below the limit.
- If the caller applies more than a command asked for at a handover, the extra joins the integral term.
- Of several commands in one period, only the last accepted one affects later commands.
- A target that's raised beyond the actuator's reach is only scored as far as the applied output reveals it.
- A sample that would overflow a score is refused even while scoring is paused, so that rule 11 holds.
- A load is compared with the boundary plus or minus the deadband, as floating point rounds that sum. So 4.1 is 0.1 above 4.
- An accepted sample with no load counts toward settling.
- Ruling out a candidate that isn't in charge leaves even a switch that's due for the next sample.
- After a handover between samples, commands go on as if it had come at the latest sample, or at the start. But if the old controller's command is the period's last, the period isn't manual control, and they go on as if the handover had come at the sample that ends it.
