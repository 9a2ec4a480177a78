// Gives the supervisor wild readings, and checks what's left of them once the sensor has recovered.
import supervisor { Limits, Sample, Settings, Supervisor }
import ./helpers { control, no_limits }
import ./rig { Rig, brisk, cautious, moderate, rest, usual }

const target = 45.0

// Two seconds at full power warm this water by 13 degrees. That's the fault itself, or the fault
// and the command that repeats its output. The brisk gains overshoot to 39 in correcting that.
test "a sensor fault that causes a handover doesn't boil the water, or leave it cold" {
  (reading, seconds) = (each(-127.0, 0.0, 85.0, 65535.0), each(1, 2))
  var plant = Rig([moderate, brisk], 6.0)
  for second in 0..600 {
    plant.control(target, if second < seconds { reading } else { plant.water.temperature })
    expect 38.9 < plant.water.temperature < 60.0
    if second == 0 { expect plant.bank.in_charge() != :candidate(0) }
  }
}

test "a wild reading on taking over doesn't lock out a bank that has no limits" {
  var bank = Supervisor([], brisk, Settings { ..usual, output_limits: no_limits }, rest)
  _ = bank.observe(rest)
  expect control(edit bank, target, 1e100) == rest.applied
  expect control(edit bank, target, target) == rest.applied
}

test "a wild report of the applied output counts for no more than the limit" {
  (report, limit) = each((65535.0, 100.0), (-65535.0, 0.0))
  var wild = Supervisor([], cautious, usual, rest), tame = copy wild
  _ = wild.command(target, target)
  _ = wild.observe(Sample { ..rest, applied: report })
  _ = tame.command(target, target)
  _ = tame.observe(Sample { ..rest, applied: limit })
  expect control(edit wild, target, target) == control(edit tame, target, target)
}

test "ruling out the one in charge after a wild reading keeps nothing of that reading" {
  (reading, limit) = each((-127.0, 100.0), (850.0, 0.0))
  var bank =
    Supervisor([moderate, brisk], cautious, Settings { ..usual, score_limit: F64.infinity() }, rest)
  expect control(edit bank, target, reading) == limit
  for index in 0..each(1, 2) {
    expect bank.rule_out(index) is not none
    expect control(edit bank, target, 44.0) == limit
  }

  expect control(edit bank, target, target) == rest.applied
}

table Actuator | limits: Limits {
  bounded      | usual.output_limits
  open_above   | Limits { ..no_limits, low: 0.0 }
  unbounded    | no_limits
}

type Position = Int where 0 <= it < 2
type Event = calm | fault(i16) | wild(F64) | reset(Position) | rule_out(Position)

// Every controller here integrates a twenty-first of the gap between its integral term and the
// output, each period. So that's all that any of them alone would keep of a fault.
test "handovers keep no more of any faults than integral action does" (
  actuator: Actuator,
  begins_by_hand: Bool,
  events: List<Event>,
) {
  settings = Settings { ..usual, output_limits: actuator.limits, minimum_stay: each(0s, 30s) }
  var bank = Supervisor([moderate, brisk], cautious, settings, rest), total_push = 0.0
  if begins_by_hand { _ = bank.observe(rest) }
  for event in events {
    match event {
      :calm => _ = control(edit bank, target, target)
      :fault(reading) => total_push += push_from(edit bank, F64(reading))
      :wild(reading) => total_push += push_from(edit bank, reading)
      :reset(index) => bank.reset(index)
      :rule_out(index) => _ = bank.rule_out(index)
    }
  }

  // This gets past any commands that repeat an output.
  _ = control(edit bank, target, target)
  while bank.stay() == 0s { _ = control(edit bank, target, target) }
  expect (bank.command(target, target) - rest.applied).abs() <= total_push / 21.0 * 1.001 + 1e-9
}

// Returns how far a reading moved the output from rest, or zero if the period was refused.
fn push_from(edit bank: Supervisor, reading: F64) -> F64 {
  (control(edit bank, target, reading) - rest.applied).abs() catch _ { 0.0 }
}
