# Reviews

## 2027-01-08, at f12e94b
I found two bugs, and neither is in ruling out by hand. Cases use the demo's candidates, fallback, usual settings and heater, unless they say otherwise. A sample is written as (applied, measurement, load).

### Tried
All of it went through a separate program that adds the package.
- README.md's three examples and the ticket's seven cases give the stated answers.
- 450,000 random calls on 3,000 banks agreed with a separate model on scores, bands, stays, rule-outs, handovers and repeated outputs. They covered twins, empty banks, coolers, open limits, loads on boundaries, refused samples, and ruling out and resetting anywhere in a period.
- Closed loops on the heater and on a tank, with a failed sensor or flow meter, a noisy load, no minimum stay, and a target that moves at a handover.
- A period's time grows in step with the bank, up to 100,000 candidates, and a million bands work. Ruling out every candidate in turn takes 0.15 s for 10,000, and 23 s for 100,000.

### Bugs
**1. Coming back from a sensor fault as README.md advises can jump from 0 to full power.** It happens if the fault begins between a command and its sample.
- Input: the only candidate is (2.5, 0.125), `sensor_range` is 0 to 120, and the start is (36, 45, 12).
  1. `command(45, 45)` gives 36.
  2. Its sample, (36, 45, NaN), is refused, since the flow meter has failed.
  3. `command(45, 850)` and the sample (0, 850) are refused, and the caller applies a safe 0.
  4. The first good reading goes to `observe` with no command, as (0, 20), and is accepted.
  5. Call `command(45, 20)`.
- Right answer: 0. README.md says "To have it carry on from your output, pass the first good reading to `observe` without asking for a command". Without steps 1 and 2, it does give 0.
- What it did: **99.91**, with no warning. It's the same if step 2's sample is (36, 850). On the heater at a flow of 12 and a target of 50, after a fault of a minute, the output went straight to 100 and the water to 59.7. Without steps 1 and 2, the water never passed 50.
- By rule 6 the refused sample changes nothing, so the advice and that rule conflict here. Two good samples with no command do give 0.

**2. One wild reading winds up a controller with little or no proportional gain.**
- Input: no candidates, a fallback of (0, 0.01), the default `sensor_range`, and a start of (18, 45, 6). `command(45, -9999)` gives 100. Observe (100, -9999), and then call `command(45, 45)`.
- Right answer: close to 18. Rule 8 says that a wild reading doesn't wind a controller up, and README.md allows a proportional gain of zero. Gains of (2.5, 0.125) give 21.9.
- What it did: **100**, with the measurement on target. On the heater at a flow of 6, the water reached 146 degrees, and was over 100 for 74 seconds. Gains of (0.02, 0.01) give 45.3, and 78 degrees. With no upper output limit, ordinary gains do it too: (2.5, 0.125) gives 1273.5.
- That's no more than plain integral action keeps, which is all that README.md says is tested, but rule 8 has no such exception. A `sensor_range` of 0 to 120 prevents this case.

### For the owner to decide
These follow the rules as written, but could hurt a user. README.md doesn't warn of the first three.
1. **Should a broken load refuse the whole sample?** With a load of NaN, every sample fails but every command succeeds, so integral action stops, and after a handover the output is frozen. I ran at 50 degrees, ruled out the one in charge, and then let the meter fail as the flow fell from 12 to 6. The output stayed at 42, and the water reached 85. With no load in place of NaN, it came back to 50.
2. **Should handovers in a row keep repeating the output?** Take boundaries of 4 and 8 and the default deadband. Rule candidate 2 out of band 1, and the others out of band 2. A load that alternates between 7.9 and 8.1 then hands over at every sample. The output didn't move for an hour, with the water 10 degrees under its target. Random noise around 8 gave 1,781 handovers, and only slowed the control.
3. **Should a target that moves right at a handover lose its proportional response?** Take twins of (2.5, 0.005) at a flow of 12, with no score limit. Rule out the first, and raise the target from 45 to 55 at the next command. The water takes 240 seconds to reach 50, against 10 if the handover comes a few seconds earlier or later. With (2.5, 0.125), it's 21 against 9.
4. **Should settling be able to pause the scoring for good?** With (2.5, 0.125) in charge, a boundary of 2.2, and a flow that moves between 2 and 2.4 each minute, the water still swung from 42 to 72 after an hour. Every score read 0, which means perfect.
5. **Is a spike inside the sensor's range still acceptable?** One reading of 120 rules out candidate 0 until it's reset. Under manual control, it kept an oscillating candidate in for 112 seconds in place of 41.
