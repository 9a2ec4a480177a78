# Reviews
Nothing below is still open. The ticket "Fix five faults that follow bad readings" dealt with the three bugs, the broken load and the impossible applied output, and settled all else as built.

## 2027-01-08, at f12e94b
I found two bugs, and neither is in ruling out by hand. Cases use the demo's candidates, fallback, usual settings and heater, unless they say otherwise. A sample is written as (applied, measurement, load).

### Tried
All of it went through a separate program that adds the package.
- README.md's three examples and the ticket's seven cases give the stated answers.
- 450,000 random calls on 3,000 banks agreed with a separate model on scores, bands, stays, rule-outs, handovers and repeated outputs. They covered twins, empty banks, coolers, open limits, loads on boundaries, refused samples, and ruling out and resetting anywhere in a period.
- Closed loops on the heater and on a tank, with a failed sensor or flow meter, a noisy load, no minimum stay, and a target that moves at a handover.
- A period's time grows in step with the bank, up to 100,000 candidates, and a million bands work. Ruling out every candidate in turn takes 0.15 s for 10,000, and 23 s for 100,000.

### Bugs
**1. Coming back from a sensor fault as README.md advises can jump from 0 to full power.** It happens if the fault begins between a command and its sample.
- Input: the only candidate is (2.5, 0.125), `sensor_range` is 0 to 120, and the start is (36, 45, 12).
  1. `command(45, 45)` gives 36.
  2. Its sample, (36, 45, NaN), is refused, since the flow meter has failed.
  3. `command(45, 850)` and the sample (0, 850) are refused, and the caller applies a safe 0.
  4. The first good reading goes to `observe` with no command, as (0, 20), and is accepted.
  5. Call `command(45, 20)`.
- Right answer: 0. README.md says "To have it carry on from your output, pass the first good reading to `observe` without asking for a command". Without steps 1 and 2, it does give 0.
- What it did: **99.91**, with no warning. It's the same if step 2's sample is (36, 850). On the heater at a flow of 12 and a target of 50, after a fault of a minute, the output went straight to 100 and the water to 59.7. Without steps 1 and 2, the water never passed 50.
- By rule 6 the refused sample changes nothing, so the advice and that rule conflict here. Two good samples with no command do give 0.

**2. One wild reading winds up a controller with little or no proportional gain.**
- Input: no candidates, a fallback of (0, 0.01), the default `sensor_range`, and a start of (18, 45, 6). `command(45, -9999)` gives 100. Observe (100, -9999), and then call `command(45, 45)`.
- Right answer: close to 18. Rule 8 says that a wild reading doesn't wind a controller up, and README.md allows a proportional gain of zero. Gains of (2.5, 0.125) give 21.9.
- What it did: **100**, with the measurement on target. On the heater at a flow of 6, the water reached 146 degrees, and was over 100 for 74 seconds. Gains of (0.02, 0.01) give 45.3, and 78 degrees. With no upper output limit, ordinary gains do it too: (2.5, 0.125) gives 1273.5.
- That's no more than plain integral action keeps, which is all that README.md says is tested, but rule 8 has no such exception. A `sensor_range` of 0 to 120 prevents this case.

### For the owner to decide
These follow the rules as written, but could hurt a user. README.md doesn't warn of the first three.
1. **Should a broken load refuse the whole sample?** With a load of NaN, every sample fails but every command succeeds, so integral action stops, and after a handover the output is frozen. I ran at 50 degrees, ruled out the one in charge, and then let the meter fail as the flow fell from 12 to 6. The output stayed at 42, and the water reached 85. With no load in place of NaN, it came back to 50.
2. **Should handovers in a row keep repeating the output?** Take boundaries of 4 and 8 and the default deadband. Rule candidate 2 out of band 1, and the others out of band 2. A load that alternates between 7.9 and 8.1 then hands over at every sample. The output didn't move for an hour, with the water 10 degrees under its target. Random noise around 8 gave 1,781 handovers, and only slowed the control.
3. **Should a target that moves right at a handover lose its proportional response?** Take twins of (2.5, 0.005) at a flow of 12, with no score limit. Rule out the first, and raise the target from 45 to 55 at the next command. The water takes 240 seconds to reach 50, against 10 if the handover comes a few seconds earlier or later. With (2.5, 0.125), it's 21 against 9.
4. **Should settling be able to pause the scoring for good?** With (2.5, 0.125) in charge, a boundary of 2.2, and a flow that moves between 2 and 2.4 each minute, the water still swung from 42 to 72 after an hour. Every score read 0, which means perfect.
5. **Is a spike inside the sensor's range still acceptable?** One reading of 120 rules out candidate 0 until it's reset. Under manual control, it kept an oscillating candidate in for 112 seconds in place of 41.

## 2027-01-08, a second look, at 7783c36
I found one more bug. The code hasn't changed since the review above, so its two are still open. Cases are written as they are there. "With bands" means boundaries of 4 and 8, a deadband of 0.25 and the default settling time. The heater starts at rest at 45 degrees.

### Tried
All of it went through separate programs that add the package.
- A million random periods on 2,000 banks gave exactly the same scores, handovers and outputs when time and both units were rescaled, at periods from 16 ms to 18 hours, as heaters and as coolers.
- With a known target, the score of the one in charge matches README.md's formula to 1e-10, at periods from 1 ms to 5 s.
- A year at rest doesn't slow it down, and a step afterward rules nobody out. Nor does switching the heater off and on again, or a noisy sensor with a target out of reach.
- Targets that move during a pause, resets of a band that was left, a late flow meter, bad readings just after a takeover, a wrong report of the output, and a process that's faster than the period.
- The demo, error messages, copying a supervisor, and releasing a program that uses the package.

### Bug
**1. Soon after a takeover, one reading that's too hot turns the heater up, and it stays up.** It takes a large error, and a reading at or past the target. The takeover may be a handover, or the end of manual control.
- Input: the flow is 6. Hold 45 degrees for 600 seconds, and then ask for 65. Candidate 2 takes over at second 600. At second 602 alone, the sensor reads 70 in place of 45. Every command is applied and reported.
- Right answer: about 27 at second 603. With no bad reading, the commands from second 600 are 25.4, 25.4, 27.9, 30.4 and 32.9, and integral action would keep about 3 less for that reading. README.md says that "the output that a bad reading caused goes when the reading does", and that a sensor fault "leaves no more behind than integral action does". Rule 8 says that a wild reading doesn't wind a controller up.
- What it did: 25.4, 25.4, 4.9, **69.9 and 72.4**, with no warning. The water reached 78.1, against 66.9. It's much the same with three such readings, or with one of 850 and no score limit. A `sensor_range` of 0 to 120 would let 70 through.
- With no heater: the only candidate is (2.5, 0.125). Start with (0, 20), and observe (0, 20) with no command. With a target of 50, readings of 20, 20, 50, 20 and 20 give 0, 3.75, 0.18, **78.93 and 82.68**. With 20 throughout, the last two are 11.25 and 15.
- It's no worse than candidate 2 does alone on that step (78.8 degrees), and it fits "the carryover shrinks in step with the error". But it's the bump that the takeover was meant to avoid. The test of what faults leave behind only looks at a process that's on target.

### For the owner to decide
These follow the rules as written, but could hurt a user. README.md doesn't warn of the first four.
1. **Should a reset be undone by errors from a visit that ended long ago?** A band's means don't fade while it's left, and a reset keeps them. With bands, hold 45 degrees for 600 seconds, and drop the flow from 12 to 2, with no load in the first 8 samples. That rules candidates 0 and 1 out of band 2. A day later, `reset_in` lets both back in, and the flow returns to 12. The first scored sample rules both out again, at 1.55 and 3.14, with the water at 44.96. README.md says that happens if a candidate is "still tracking too badly". A second reset, after 20 minutes in that band, lasts.
2. **Should a target's recent mean stand still during settling?** If the target moves in the pause, the mean is out of date afterward, and scores go wrong both ways. Both cases are with bands, and (2.5, 0.125) is the only candidate.
   - A good candidate is ruled out. At second 600, the flow goes from 8.5 to 7.5 and the target to 30. At 720 the target returns to 45, and at 724 the candidate is out, with a score that peaks at 1.73. With no bands, or no settling time, it peaks at 0.72. The return has to come within a few seconds of the pause's end. With the demo's bank, any second from 705 to 722 rules somebody out.
   - An oscillating one is kept. If the target goes to 25 just as the flow falls from 12 to 2, it keeps control for 1,005 seconds. If the target was already 25, that's 453.
3. **Should an impossible applied output be scored?** The only candidate is (2.5, 0.125), the flow is 2, and `sensor_range` is 0 to 120. Second 0's command is 6, but its sample reports 65535. The target is then 50. The candidate is ruled out at second 1331 in place of 35, and the water swings from 42 to 71 meanwhile. It's the harm that `sensor_range` was added to prevent, and no setting prevents it here.
4. **Should a handover take back integral action?** Take twins of (0, 0.08), a period of 10 seconds, and a process whose next reading is the last output. Start at (20, 20), ask for 70, and rule out the first twin after one sample. The commands are 60, 60, **36** and 63.2, so the output falls while the measurement is below its target. With no handover they're 60, 68, 69.6 and 69.9. Rule 5 lets the output jump back with the error, but these gains have no proportional term to do that.
5. **Do callers need `must not panic`?** With that line added, README.md's first example can't be released: `stet release` says that `observe` may panic, at selection.stet:62 and five other places. `must only panic explicitly` works. I saw no panic, and `stet prove deps` passes, so this may be a limit of the toolchain.
