# supervisor
A process that changes with its load may need different controllers at different times. This Stet package picks among your proportional-integral (PI) controllers while they run, with no model of the process.

You give it a *bank* of candidates, and a cautious fallback. It scores every candidate on the same live data, including those that aren't in charge. It rules out the poor ones, and hands control smoothly to one that's clearly better. If no candidate remains, the fallback takes over.

The rules on who is in charge are [proved](#whats-proved). So is that every command is within your limits, and that the first one after a handover repeats the last output. The scores, and whether they lead to good control, are [only tested](#whats-only-tested).

## Running a control loop
Add the package to your project with `stet add PATH/TO/THIS/FOLDER control/supervisor`. Then, once a period:

1. Read your sensor, and ask `command` for an output.
2. Apply that output.
3. Pass `observe` a *sample*, which is that measurement and the output that you applied. It returns the handover, if there was one.

```stet
import control/supervisor { Gains, Limits, Sample, Settings, Supervisor }

fn main() {
  gentle = Gains { proportional: 0.5, integral: 0.025 }
  brisk = Gains { proportional: 2.0, integral: 0.1 }
  fallback = Gains { proportional: 0.2, integral: 0.01 }
  settings = Settings {
    period: 1s,
    output_limits: Limits { low: 0.0, high: 100.0 },
    averaging_time: 2m,
    memory: 20m,
    tolerance: 2.0,
    minimum_stay: 30s,
  }

  var measurement = 20.0
  var bank = Supervisor([gentle, brisk], fallback, settings, Sample { applied: 0.0, measurement })
  for _ in 0..300 {
    applied = bank.command(50.0, measurement)
    if bank.observe(Sample { applied, measurement }) is some(handover) {
      Console.print("{handover.to} takes over")  // candidate 1 takes over
    }

    // This stands for driving your actuator, waiting one period and reading your sensor.
    measurement += (20.0 + applied - measurement) / 20.0
  }

  Console.print(measurement.to_fixed(1))  // 50.0
}
```

`Supervisor` takes the candidates, the fallback, the settings and a *start*. That's the latest sample, which is best taken with the process at rest. Candidate 0 begins in charge, or the fallback if there are no candidates.

A controller's output is `proportional × error + integral × ∫ error dt`, cut to the output limits. The error is the target minus the measurement, and time is in seconds. The second part is the *integral term*, and it doesn't wind up at a limit. All the gains in a bank have to be finite and of one sign, which is negative if more output lowers the measurement. A proportional gain may be zero, but an integral gain may not.

For a longer example, `stet run demo/main.stet` controls a water heater whose flow changes, and tracks better than any of its candidates does alone.

### Who is in charge
A controller's *score* says how badly it would have tracked the recent data. Zero is perfect, and 1 means that its error is about as large as the target's movement and your tolerance together. A score rises at once, and fades slowly.

A candidate that scores over the limit is *ruled out* until you reset it, and loses control at once. Any other controller, including the fallback, keeps control until it has had its minimum stay and a candidate beats it by the margin.

The first command after a handover *repeats* the last applied output, and the new controller carries on from there. To control by hand, or only to watch, call `observe` without `command`. A later `command` takes over in the same way.

### Settings
| Setting | Meaning |
|-|-|
| `period` | This is the time between samples. |
| `output_limits` | This is the actuator's range. Either end may be infinite. |
| `averaging_time` | Scores average over this span. Start with the time that the process takes to settle. |
| `memory` | A bad score takes this long to fade by about 60%. Start with ten times the averaging time. |
| `tolerance` | This much error is acceptable while the target holds still. It's in the measurement's units. |
| `minimum_stay` | A controller keeps control for at least this long, unless it's ruled out. |
| `margin` | A rival's score has to be this much lower. It's a difference and not a ratio, and the default is 0.1. |
| `score_limit` | A candidate that scores more is ruled out. The default is 1.5, and infinity turns it off. |
| `sensor_range` | These are the measurements that your sensor can really give, including both ends. Either may be infinite, and by default both are. |

Three more settings are for [bands of load](#bands-of-load). A bad setting, bad gains or a bad start make `Supervisor` fail, with a message that says what's wrong.

### Before you rely on it
- **Data can show that a controller is bad, but never that it's safe.** Gains that are too high score well until they're in charge and start to oscillate. List only candidates that the process can survive for a few swings.
- **A disturbance counts as bad tracking.** A change of load or a sensor spike far beyond the tolerance can rule out every candidate, and the fallback then runs until you reset them.
- **Set `sensor_range`, above all if you have little proportional gain or no output limit.** Only the range can tell a wild reading from a real one. One that's inside it is scored and integrated like any other. With gains of (0, 0.01), one reading of -9999 takes the demo's water from 45 degrees to 146.
- **A bad reading can hide bad tracking.** A spike that the output doesn't react to, as under manual control, looks like a move of the target. It can keep a poor candidate in for ten averaging times or more.
- **You have to choose a safe output while [readings are refused](#refused-readings),** since a refused command gives none.
- **Ask for a command every period.** With one every second period, the output never moves.
- **Leave the actuator's rounding, lag and rate limit out of `applied`,** since they're part of the process.
- **A program that uses this package can be released under `must only panic explicitly`, but not under `must not panic`.**

## The other calls
| Call | What it does |
|-|-|
| `in_charge()`, `gains()`, `stay()` | They say who is in charge, with what gains, and for how long so far. |
| `scores()`, `fallback_score()`, `ruled_out()` | They say how each controller is doing. |
| `rule_out(index)` | It rules a candidate out by hand, and returns the handover if it was in charge. |
| `reset(index)` | It lets a ruled-out candidate compete again. |
| `band_count()`, `band()` | They say how many bands there are, and which is the present one. |
| `scores_in(band)`, `fallback_score_in(band)`, `ruled_out_in(band)`, `rule_out_in(band, index)`, `reset_in(band, index)` | They do for any band what the calls without `_in` do for the present one. |

A band that doesn't exist fails with `NoSuchBand`, which comes before `NoSuchCandidate`. Ruling out a candidate that's already out changes nothing, and nor does resetting one that isn't out.

**Ruling out** takes effect at once, even while scoring is paused, in a band that you haven't been in, or with `score_limit` turned off. The candidate's score isn't raised, and it goes on being scored. If it was in charge, the best remaining one takes over within the call, or the fallback if none remain. **That call returns the handover, and `observe` doesn't report it again.** You may make it between a command and its sample. Report what you applied as usual, and the next command repeats that.

**A reset** cuts the candidate's score and the fallback's to the limit, if they were higher. So the candidate has to earn the margin, and the fallback may run longer for that: 16 minutes in one test on the demo's heater. **A reset may not last,** since it keeps the means that the score comes from. The next scored sample rules the candidate out again if it's still tracking too badly, or if those means still have the errors from an old visit to the band.

## Bands of load
Gains that oscillate at one load may be the best at another. If you measure the load, divide it into *bands* with a setting such as `boundaries: [4.0, 8.0]`, and give the start and each sample a `load`. The supervisor then learns who suits each band. The last run in [demo/main.stet](demo/main.stet) does this.

| Setting | Meaning |
|-|-|
| `boundaries` | These loads divide one band from the next, and have to be finite and strictly rising. By default there are none, so there's one band. |
| `deadband` | The load has to go this far past a boundary to change band. The default is 0, but make it wider than the noise in the load. |
| `settling_time` | Scoring pauses for this long after a change of band, while the process *settles*. Make it long enough to recover from a change of load. The default is the averaging time. |

Bands have these limits:
- **Each band learns for itself,** so a candidate can oscillate again in a new one.
- **Oscillation goes unchecked during settling,** and may then rule others out. So may the change of load itself, if the settling time is too short.
- **A load that keeps changing band within the settling time is never scored.**
- **A target that moves during settling leaves its recent mean out of date,** which can rule out a good candidate or keep a poor one.
- **Noticing a failed meter is up to you.** A load is *broken* if it isn't finite, or is beyond ±1e100, and a sample with one counts as a sample with no load. No call fails, and control and scoring carry on in the present band, wherever the real load goes.

## The fine print
### Refused readings
A command or a sample fails with `not_finite` for a number that isn't finite, and with `out_of_range` for a measurement outside `sensor_range`. It fails with `too_large` if its arithmetic would overflow, or if a sample's output or measurement is beyond ±1e100. Targets aren't checked against the range, and a load never gets a sample refused. An applied output that's accepted but is beyond a limit counts as that limit, to the scores and the controller alike.

A start is checked in the same way. It's also a bad start if its load is broken, or if there are boundaries and it has no load.

A refused command changes nothing. A refused sample *cancels* every command since the last accepted sample or the start, and all goes on as if you had never asked for them. **So trying the sample again, with no new command, counts as manual control.** It changes nothing else: while samples are refused there's no integral action, and a repeat that's due stays due.

The supervisor doesn't learn what you applied meanwhile, and afterward carries on from where it was. To have it carry on from your output, pass the first good reading to `observe` without asking for a command.

### Takeovers
A *takeover* is a handover, or the end of manual control. To carry on from its repeat without a bump, the controller inherits the integral term, and a *carryover* makes up the rest of the output. The carryover shrinks in step with the error, so the output that a bad reading caused goes when the reading does. Once the repeat is over, it comes back if the error does, up to what a steady error would have left by then.

At each sample it fades to `proportional / (proportional + integral × period)` of itself, whatever the error. As far as the error lasts, what fades passes into the integral term. That counts as integral action, so a bad reading can add or skip one period of it.

Takeovers have these limits:
- **A bad reading at a takeover or its repeat can still cause a bump, or a sluggish response until the carryover fades,** since those readings set the carryover up.
- **A target that moves at a repeat loses its proportional response.**
- **A handover can take back a period of integral action.**
- **A handover at every sample freezes the output,** since every command is then a repeat. A deadband guards against a noisy load causing that.

### How scores are worked out
For each controller, the supervisor works backward from the applied output to the target that would have produced it. At an output limit, where many targets would, it takes the one that moved least. The *movement* is that target's distance from its own recent mean. The score rises to this figure, whose means fade over the averaging time:

    sqrt(mean(error²) / (mean(movement²) + tolerance²))

A *paused* sample changes no mean and no score, and nothing fades. All else goes on: targets are still worked backward, the stay grows, and a switch that's due happens.

Scoring pauses during a long *spell*, which is a run of accepted samples whose applied outputs are all at or beyond the same limit, whether commanded or set by hand. An output between the limits ends it, and one at the other limit begins a new one. The start, refused calls, resets and ruling out don't count. A sample is paused if the earlier ones of its spell, at a period each, add up to half the averaging time or more. **The first part of a spell is scored, so a target beyond the actuator's reach can still rule a candidate out.**

### Changing band
Bands are numbered from 0, lowest first, and a load on a boundary is in the higher one. The start's load picks the first band. An accepted sample changes band if its load is at least the deadband above the present band's upper boundary, or more than the deadband below its lower one. It then counts in the band that holds its load. Any other sample, including one with no load, stays in the present band.

Each band has its own ruled-out candidates, and for every controller, its own score and means of error and movement. They begin at zero, and don't fade while you're in another band. All else is shared, and carries on through a change: the worked-backward targets and their recent means, the spell, the stay and the output.

A sample is paused for settling if the earlier ones, counting from the one that changed band, add up to less than the settling time. Another change begins the count again, and the start isn't a change.

A candidate that's ruled out in the new band loses control at the sample that changes band. Any other switch needs the stay, and the margin in the new band's scores.

## What's proved
These hold for any calls in any order, at any period, and with gains of either sign. Scores and "ruled out" are those of the present band, or of the band that a call names. The claims on each call are in [supervisor.stet](supervisor.stet), with their rules in [claims/](claims), and the laws that span several calls are in [proved.stet](proved.stet).

**Refusals**
- Every valid setup is accepted, and no other.
- No start, command or sample is accepted with a measurement outside the sensor's range.
- A command is otherwise refused only if the target or the measurement isn't finite, or its arithmetic overflows.
- No call panics.
- A refused sample cancels the commands since the last accepted one, and a refused call changes nothing else. After a refused sample, one accepted sample with no command makes the next command repeat its output, cut to the limits.

In the rules below, "command" and "sample" mean accepted ones.

**Who is in charge**
- Exactly one controller is in charge, and a candidate is never in charge in a band where it's ruled out. Candidate 0 begins, or the fallback if there are no candidates.
- A controller that isn't ruled out loses control only with both the minimum stay and the margin met, and does so at the first sample that meets them.
- Control goes to the remaining candidate with the best score, the earliest if they tie, and to the fallback only if none remain. Every handover is reported.
- A candidate whose gains are the fallback's, bit for bit, never takes over from the fallback, whatever is reset and whenever.

**Ruling out and resetting**
- A candidate is ruled out when a sample leaves its score over the limit, or when you rule it out by hand, and for nothing else. It stays out of that band until it's reset there.
- Any candidate can be ruled out by hand in any band, and is out when the call returns. That changes no score and no mean, and rules nobody else out. It affects control and the output only if that candidate was in charge there, and changes nothing if it was already out.
- Resetting a ruled-out candidate lets it back in, and cuts its score and the fallback's to the limit if they were higher. It changes no other score, no mean, nor who is in charge, nor the output. It gives nobody a margin over the fallback that they didn't have.

**Bands and pauses**
- The first band, and each change of band, are as described above. Every band begins with scores of zero and nobody ruled out. With no boundaries there's one band, and it's never settling.
- A sample with a broken load leaves the supervisor exactly as one with no load does, and returns the same handover.
- No sample, reset or ruling out in one band changes another band's scores, its means of error and movement, or who is ruled out there. Any band that exists can be read and reset, and no other.
- Spells and settling are timed as described above, and a sample that either one pauses changes no mean and no score. Once a spell has paused the scoring, staying at that limit rules nobody out in any band, however long it lasts.

**The output**
- Every command is finite and within the limits.
- After any handover, commands repeat the output of the latest sample or the start, cut to the limits, until the next sample.
- They also repeat after a sample for which the controller now in charge gave no command. Any command that it gave since the previous sample counts, however long ago, unless it was canceled.
- Any other command is the integral term plus `(proportional + integral × period) × error` plus any carryover, with the gains in charge, cut to the limits. If the measurement is on target, it has no carryover.
- Between a repeat and the next takeover, each sample fades the carryover at the rate given above, until it's under 1e-307, and no reading has any lasting effect on it.
- A wild reading stays out of the integral term in the period of a handover, and while the output is repeated, if you apply and report the commands exactly. That includes ruling out the one in charge just before that reading's sample, or just after it. **In any other period it's integrated like any reading,** which can wind up a controller that has little proportional gain or no output limit.
- If the error holds steady through a handover, the command after the repeat has no bump either. It moves by at most one period of integral action, plus 1e-6 for rounding. That's proved only if:
  - The repeat is applied and reported, with no further handover.
  - Both commands have the same nonzero error as the last applied command that wasn't a repeat. After a sample with no command at all, any steady error will do.
  - The output and the integral term are within ±1e6, the error within ±1e4, and `proportional` and `integral × period` within ±1,000.

## What's only tested
- **Nothing here proves that a process is stable.** The choices give good control on a simulated heater.
- The scores match a plain version of the formula above, and a cooler scores as its mirror image does. That includes scoring each sample that isn't paused, and working targets backward through a pause or a change of band. The proofs show that each score is finite and is kept with its own controller's gains, but not what a scored sample makes it.
- An applied output beyond a limit is scored as that limit.
- The integral term moves from one sample to the next, and the carryover shrinks with the error, just as in a plain controller that's given the same generated calls. By the same comparison, commands after a handover between samples go on just as after one at a sample.
- The output doesn't wind up at a limit, and a longer sensor fault leaves no more behind than integral action does. That's tested across handovers with the process on target, and between a repeat and the next takeover at any error. Integral action keeps `integral × period / (proportional + integral × period)` of the change that a reading makes in the output, including any change in what the carryover adds.
- With no carryover, a reading adds at most `integral × period × error` to the integral term, if its command is applied.
- Ordinary samples are accepted, even after wild ones. No proof says that `observe` has to accept a sample, and a gain or a tolerance as small as 1e-100 can still make it refuse ordinary ones.
- `fallback_score()` returns the score that the rules above use. That's proved of the other calls that read scores.
- A refused call gives the right error and message. The proofs only show that resetting and ruling out report a missing band first, and that `observe` gives `not_finite` just when the output or the measurement isn't finite.
