# supervisor
A Stet package that picks among proportional-integral (PI) controllers while they run, with no model of the process. It scores every candidate on the same live data, rules out the poor ones, and hands control smoothly to one that's clearly better.

Add it to your project with `stet add PATH/TO/THIS/FOLDER control/supervisor`.

```stet
import control/supervisor { Gains, Limits, Sample, Settings, Supervisor }

fn main() {
  gentle = Gains { proportional: 0.5, integral: 0.025 }
  brisk = Gains { proportional: 2.0, integral: 0.1 }
  fallback = Gains { proportional: 0.2, integral: 0.01 }
  settings = Settings {
    period: 1s,
    output_limits: Limits { low: 0.0, high: 100.0 },
    averaging_time: 2m,
    memory: 20m,
    tolerance: 2.0,
    minimum_stay: 30s,
  }

  var measurement = 20.0
  var bank = Supervisor([gentle, brisk], fallback, settings, Sample { applied: 0.0, measurement })
  for _ in 0..300 {
    applied = bank.command(50.0, measurement)
    if bank.observe(Sample { applied, measurement }) is some(handover) {
      Console.print("{handover.to} takes over")  // candidate 1 takes over
    }

    // This stands for driving your actuator, waiting one period and reading your sensor.
    measurement += (20.0 + applied - measurement) / 20.0
  }

  Console.print(measurement.to_fixed(1))  // 50.0
}
```

[demo/main.stet](demo/main.stet) controls a water heater whose flow changes, and tracks better than any of its candidates does alone. It then does better still with [bands of load](#bands-of-load). Run it with `stet run demo/main.stet`.

## Calls
| Call | What it does |
|-|-|
| `Supervisor(candidates, fallback, settings, start)` | Puts candidate 0 in charge. `start` is the latest sample, best taken with the process at rest. |
| `command(target, measurement)` | Returns the output of the controller in charge, within the limits and with no windup. |
| `observe(sample)` | Scores every controller, unless scoring is paused, and returns the handover if there was one. Call it once a period, with the measurement, the output that was then applied, and any load. |
| `rule_out(index)` | Rules a candidate out at once, until you reset it, and returns the handover if it was in charge. See [Ruling out by hand](#ruling-out-by-hand). |
| `reset(index)` | Lets a ruled-out candidate compete again, with its score cut to the limit if it was higher. If it's still tracking too badly, the next scored sample rules it out again. The fallback's score is cut in the same way, so the candidate has to earn the margin, and the fallback may run longer for that: 16 minutes in one test on the demo's heater. Resetting a candidate that isn't ruled out changes nothing. |
| `in_charge()`, `gains()`, `stay()` | Say who is in charge, with what gains, and for how long so far. |
| `scores()`, `fallback_score()`, `ruled_out()` | Say how each controller is doing. |
| `band_count()`, `band()` | Say how many bands there are, and which is the present one. |
| `scores_in(band)`, `fallback_score_in(band)`, `ruled_out_in(band)`, `rule_out_in(band, index)`, `reset_in(band, index)` | Do for any one band what the calls without `_in` do for the present one. A band that doesn't exist fails with `NoSuchBand`, which comes before `NoSuchCandidate`. |

The first command after a handover repeats the last applied output, and the new controller carries on from there. To control by hand, or only to watch, call `observe` without `command`. A later `command` takes over in the same way. So ask for a command every period: with one every second period, the output never moves.

To carry on without a bump, the new controller inherits the integral term, and a *carryover* makes up the rest of the output. It shrinks in step with the error, so the output that a bad reading caused goes when the reading does. Once the repeat is over, it comes back if the error does, up to what a steady error would have left by then. At each sample it fades to `proportional / (proportional + integral × period)` of itself, whatever the error. As far as the error lasts, what fades passes into the integral term. That counts as integral action here, so a bad reading can add or skip one period of it.

**A bad reading at the takeover or its repeat can still cause a bump, or a sluggish response until the carryover fades,** since those readings set the carryover up.

A controller's output is `proportional × error + integral × ∫ error dt`, with the error as target minus measurement, and time in seconds. All the gains in a bank need the same sign, which is negative if more output lowers the measurement. A proportional gain may be zero, but an integral gain may not.

**Set `sensor_range` if you have little proportional gain or no output limit.** Only the range can tell a wild reading from a real one. A reading inside it leaves no more in the integral term than plain integral action does, but that can be a lot: with gains of (0, 0.01), one reading of -9999 takes the demo's water from 45 degrees to 146.

Bad gains, bad settings, and readings that aren't finite or would overflow make the call fail. So does a sample or a start with a number beyond ±1e100. The exception is a sample's load, which then [counts as none](#bands-of-load).

A command or a sample whose measurement is finite but outside `sensor_range` fails with `out_of_range`, and such a start is a bad start. Targets aren't checked against the range. **You have to choose a safe output while readings are refused,** since a refused command gives none. The supervisor doesn't learn what you applied, and afterward carries on from where it was. To have it carry on from your output, pass the first good reading to `observe` without asking for a command.

A refused sample cancels every command since the last accepted sample or the start, and all goes on as if you had never asked for them. **So trying the sample again, with no new command, counts as manual control.** It changes nothing else: while samples are refused there's no integral action, and a repeat that's due stays due. A refused command changes nothing.

## Scores
For each controller, the supervisor works backward from the applied output to the target that would have produced it. At an output limit, where many targets would, it takes the one that moved least. It then works out, with fading means,

    sqrt(mean(error²) / (mean(movement²) + tolerance²))

where the movement is that target's distance from its own recent mean. The score rises to this figure at once, and fades slowly. Zero is perfect, and 1 means that the error is about as large as the movement and the tolerance together.

Scoring pauses during a long *spell*, which is a run of accepted samples whose applied outputs are all at or beyond the same limit, whether commanded or set by hand. An output between the limits ends it, and one at the other limit begins a new one. The start, refused calls, resets and ruling out don't count. A sample is paused if the earlier ones of its spell, at a period each, add up to half the averaging time or more. It changes no mean and no score, and nothing fades. All else goes on: targets are still worked backward, the stay grows, and a switch that's due happens.

| Setting | Meaning |
|-|-|
| `period` | The time between samples. |
| `output_limits` | The actuator's range. Either end may be infinite. In a start or a sample, an applied output beyond a limit counts as that limit, to the scores and the controller alike, but one that isn't finite or is beyond ±1e100 is refused. Leave the actuator's rounding, lag and rate limit out of `applied`, since they're part of the process. |
| `averaging_time` | The span of the means, and twice the time at a limit that pauses the scoring. Start with the time that the process takes to settle. |
| `memory` | How long a bad score takes to fade by about 60%. Start with ten times the averaging time. |
| `tolerance` | The error that's acceptable while the target holds still, in the measurement's units. |
| `minimum_stay` | How long a controller keeps control, unless it's ruled out. |
| `margin` | How much lower a rival's score has to be. The default is 0.1. |
| `score_limit` | A candidate that scores more is ruled out. The default is 1.5, and infinity turns it off. |
| `sensor_range` | The measurements that your sensor can really give, including both ends. The low end has to be below the high one. Either may be infinite, and by default both are. |
| `boundaries` | The loads that divide one band from the next, finite and strictly rising. By default there are none, so there's one band. |
| `deadband` | How far past a boundary the load has to go to change band. It's finite, and zero or more. The default is 0. |
| `settling_time` | How long scoring pauses after a change of band: zero or more. The default, `none`, means the averaging time. |

Having no model has three costs:
- **Data can show that a controller is bad, but never that it's safe.** Gains that are too high score well until they're in charge and start to oscillate. List only candidates that the process can survive for a few swings.
- **A disturbance counts as bad tracking.** A change of load or a sensor spike far beyond the tolerance can rule out every candidate, and the fallback then runs until you reset them. The first part of a spell is scored, so a target beyond the actuator's reach can still rule a candidate out before the pause.
- **A bad reading can hide bad tracking.** A spike that the output doesn't react to, as under manual control, looks like a move of the target, and can keep a poor candidate in for ten averaging times or more. Set `sensor_range` to refuse readings that your sensor can't really give. A spike inside the range still counts, here and as a disturbance.

## Bands of load
Gains that oscillate at one load may be the best at another. If you measure the load, set `boundaries` and put the load in your samples, and the supervisor learns who suits each band.

```stet
import control/supervisor { Gains, Limits, Sample, Settings, Supervisor }

fn main() {
  gentle = Gains { proportional: 0.35, integral: 0.0175 }
  brisk = Gains { proportional: 2.5, integral: 0.125 }
  fallback = Gains { proportional: 0.2, integral: 0.01 }
  settings = Settings {
    period: 1s,
    output_limits: Limits { low: 0.0, high: 100.0 },
    averaging_time: 2m,
    memory: 20m,
    tolerance: 2.0,
    minimum_stay: 30s,
    boundaries: [4.0, 8.0],  // Band 0 is below 4, band 1 from 4, and band 2 from 8.
    deadband: 0.25,          // Make this wider than the noise in the load.
    settling_time: 2m,       // Make this long enough to recover from a change of load.
  }

  var measurement = 45.0, in_pipe = List.filled(5, 36.0)
  start = Sample { applied: 36.0, measurement, load: 12.0 }
  var bank = Supervisor([gentle, brisk], fallback, settings, start)
  for second in 0..5400 {
    flow = if 1800 <= second < 3600 { 2.0 } else { 12.0 }
    target = if second % 600 < 300 { 50.0 } else { 45.0 }
    applied = bank.command(target, measurement)
    _ = bank.observe(Sample { applied, measurement, load: flow })

    // This stands for a water heater with five seconds of delay.
    in_pipe.push(applied)
    measurement += (15.0 + in_pipe.remove(0) * 10.0 / flow - measurement) / 20.0
  }

  Console.print("{bank.in_charge()} has band {bank.band()}")  // candidate 1 has band 2
  Console.print("{bank.ruled_out_in(0)}")                     // [false, true]
  bank.reset_in(0, 1)  // This gives candidate 1 another chance at the low flow.
}
```

Bands are numbered from 0, lowest first, and a load on a boundary is in the higher one. The start's load picks the first band, so if there are boundaries, a start without a load is a bad start.

A load is *broken* if it isn't finite, or is beyond ±1e100. With or without boundaries, a start with a broken load is a bad start, and a sample with one counts exactly as a sample with no load. **Noticing a failed meter is up to you.** No call fails, and control and scoring carry on in the present band, wherever the real load goes.

An accepted sample changes band if its load is at least the deadband above the present band's upper boundary, or more than the deadband below its lower one. It then counts in the band that holds its load. Any other sample, including one with no load, stays in the present band.

Each band has its own ruled-out candidates, and for every controller, its own score and means of error and movement. They begin at zero, and don't fade while you're in another band. All else is shared, and carries on through a change: the worked-backward targets and their recent means, the spell, the stay and the output.

A change of load upsets any controller, so scoring pauses while it *settles*, just as in a long spell. A sample is paused if the earlier ones, counting from the one that changed band, add up to less than the settling time. Another change begins the count again, and the start isn't a change.

A candidate that's ruled out in the new band loses control at the sample that changes band. Any other switch, including from the fallback, needs the stay, and the margin in the new band's scores.

Bands have these limits:
- **Each band learns for itself,** so a candidate can oscillate again in a new one.
- **Oscillation goes unchecked during settling,** and may then rule others out. So may the change of load itself, if the settling time is too short: with one minute, the example rules out both candidates in band 0.
- **A load that keeps changing band within the settling time is never scored.**

## Ruling out by hand
If you know that a candidate is wrong before the scores do, rule it out yourself. With the bank above, before its first command:

```stet
_ = bank.rule_out_in(0, 1)  // Candidate 1 won't get control at the low flow.
if bank.rule_out(0) is some(handover) {  // This is for the present band.
  Console.print("{handover.to} takes over")  // candidate 1 takes over
}
```

It takes effect at once, even while scoring is paused, in a band that you haven't been in, or with `score_limit` turned off. The candidate is then out just as if it had scored over the limit, until you reset it there. Its score isn't raised, and it goes on being scored. Ruling out a candidate that's already out changes nothing. A band or a candidate that doesn't exist fails as it does for a reset.

If you rule the candidate in charge out of the present band, the best remaining one takes over within the call, or the fallback if none remain. **That call returns the handover, and `observe` doesn't report it again.** The next command repeats the output of the latest sample, or of the start. You may make the call between a command and its sample: report what you applied as usual, and the next command repeats that.

## What's proved
These hold for any calls in any order, at any period, and with gains of either sign. Scores and "ruled out" are those of the present band, or of the band that a call names. The laws that span several calls are in [proved.stet](proved.stet).

**Refusals**
- Every valid setup is accepted, and no other.
- No start, command or sample is accepted with a measurement outside the sensor's range.
- A command is otherwise refused only if the target or the measurement isn't finite, or its arithmetic overflows.
- No call panics. A refused sample cancels the commands since the last accepted one, and a refused call changes nothing else.
- After a refused sample, one accepted sample with no command makes the next command repeat its output, cut to the limits.

In the rules below, "command" and "sample" mean accepted ones.

**Who is in charge**
- Exactly one controller is in charge, and a candidate is never in charge in a band where it's ruled out. Candidate 0 begins, or the fallback if there are no candidates.
- A controller that isn't ruled out loses control only with both the minimum stay and the margin met, and does so at the first sample that meets them.
- Control goes to the remaining candidate with the best score, the earliest if they tie, and to the fallback only if none remain. Every handover is reported.
- A candidate whose gains are the fallback's, bit for bit, never takes over from the fallback, whatever is reset and whenever.

**Ruling out and resetting**
- A candidate is ruled out when a sample leaves its score over the limit, or when you rule it out by hand, and for nothing else. It stays out of that band until it's reset there.
- Any candidate can be ruled out by hand in any band, and is out when the call returns. That changes no score and no mean, and rules nobody else out. It affects control and the output only if that candidate was in charge there, and changes nothing if it was already out.
- Resetting a ruled-out candidate lets it back in, and cuts its score and the fallback's to the limit if they were higher. It changes no other score, no mean, nor who is in charge, nor the output. It gives nobody a margin over the fallback that they didn't have.

**Bands and pauses**
- The first band, and each change of band, are as described above. Every band begins with scores of zero and nobody ruled out. With no boundaries there's one band, and it's never settling.
- A sample with a broken load leaves the supervisor exactly as one with no load does, and returns the same handover.
- No sample, reset or ruling out in one band changes another band's scores, its means of error and movement, or who is ruled out there. Any band that exists can be read and reset, and no other.
- Spells and settling are timed as described above, and a sample that either one pauses changes no mean and no score. Once a spell has paused the scoring, staying at that limit rules nobody out in any band, however long it lasts.

**The output**
- Every command is finite and within the limits.
- After any handover, commands *repeat* the output of the latest sample or the start, cut to the limits, until the next sample.
- They also repeat after a sample for which the controller now in charge gave no command. Any command that it gave since the previous sample counts, however long ago, unless it was canceled.
- Any other command is the integral term plus `(proportional + integral × period) × error` plus any carryover, with the gains in charge, cut to the limits. If the measurement is on target, it has no carryover.
- Between a repeat and the next takeover, each sample fades the carryover at the rate given above, until it's under 1e-307, and no reading has any lasting effect on it.
- A wild reading stays out of the integral term in the period of a handover, and while the output is repeated, if you apply and report the commands exactly. That includes ruling out the one in charge just before that reading's sample, or just after it. **In any other period it's integrated like any reading,** which can wind up a controller that has little proportional gain or no output limit.
- If the error holds steady through a handover, the command after the repeat has no bump either. It moves by at most one period of integral action, plus 1e-6 for rounding. That's proved only if:
  - The repeat is applied and reported, with no further handover.
  - Both commands have the same nonzero error as the last applied command that wasn't a repeat. After a sample with no command at all, any steady error will do.
  - The output and the integral term are within ±1e6, the error within ±1e4, and `proportional` and `integral × period` within ±1,000.

## What's only tested
- That the scores follow the formula above, by comparison with a plain version, and that a cooler scores as its mirror image does. That includes scoring each sample that isn't paused, and working targets backward through a pause or a change of band. The proofs show that each score is finite and is kept with its own controller's gains, but not what a scored sample makes it.
- How the integral term moves from one sample to the next, and how the carryover shrinks with the error, by comparison with a plain controller over generated calls.
- That commands after a handover between samples go on just as after one at a sample, by the same comparison.
- That it doesn't wind up at a limit, and that a longer sensor fault leaves no more behind than integral action does. That's tested across handovers with the process on target, and between a repeat and the next takeover at any error. Integral action keeps `integral × period / (proportional + integral × period)` of the change that a reading makes in the output, including any change in what the carryover adds.
- That with no carryover, a reading adds at most `integral × period × error` to the integral term, if its command is applied.
- That ordinary samples are accepted, even after wild ones. No proof says that `observe` has to accept a sample, and a gain or a tolerance as small as 1e-100 can still make it refuse ordinary ones.
- That an applied output beyond a limit is scored as that limit.
- That `fallback_score()` returns the score that the rules above use. That's proved of the other calls that read scores.
- Which error a refused call gives, except that resetting and ruling out are proved to report a missing band first, and `observe` to give `not_finite` just when the output or the measurement isn't finite.
- That the choices give good control, on a simulated heater. Nothing here proves that a process is stable.
