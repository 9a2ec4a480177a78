// Gives the supervisor wild measurements around a handover, and checks what's left of them once
// the sensor has recovered.
import supervisor { Limits, Settings, Supervisor }
import ../helpers { control, no_limits }
import ../rig { Rig, brisk, cautious, moderate, rest, usual }
import ../small_bank { new_bank, steady }

const target = 45.0

// Two seconds at full power warm this water by 13 degrees. That's the fault itself, or the fault
// and the command that repeats its output. The brisk gains overshoot to 39 in correcting that.
test "a sensor fault that causes a handover doesn't boil the water, or leave it cold" {
  (reading, seconds) = (each(-127.0, 0.0, 85.0, 65535.0), each(1, 2))
  var plant = Rig([moderate, brisk], 6.0)
  for second in 0..600 {
    plant.control(target, if second < seconds { reading } else { plant.water.temperature })
    expect 38.9 < plant.water.temperature < 60.0
    if second == 0 { expect plant.bank.in_charge() != :candidate(0) }
  }
}

test "ruling out the one in charge after a wild reading keeps nothing of that reading" {
  (reading, limit) = each((-127.0, 100.0), (850.0, 0.0))
  var bank =
    Supervisor([moderate, brisk], cautious, Settings { ..usual, score_limit: F64.infinity() }, rest)
  expect control(edit bank, target, reading) == limit
  for index in 0..each(1, 2) {
    expect bank.rule_out(index) is not none
    expect control(edit bank, target, 44.0) == limit
  }

  expect control(edit bank, target, target) == rest.applied
}

test "a sensor fault that lasts through a handover doesn't wind the new controller up" {
  (fault, measurement, sluggish, next) =
    each((65535.0, 54.0, "8.1995", 5.0), (-65535.0, 46.0, "11.8044", 15.0))
  var bank = new_bank()
  for _ in 0..2 { _ = control(edit bank, 50.0, fault) }
  expect bank.in_charge() == :fallback
  expect control(edit bank, 50.0, 50.0) == steady.applied

  // The fault set the carryover up, so the response is sluggish until that has faded.
  expect bank.command(50.0, measurement).to_fixed(4) == sluggish
  for _ in 0..200 { expect control(edit bank, 50.0, 50.0) == steady.applied }
  expect control(edit bank, 50.0, measurement) == next
}

table Actuator | limits: Limits {
  bounded      | usual.output_limits
  open_above   | Limits { ..no_limits, low: 0.0 }
  unbounded    | no_limits
}

type Position = Int where 0 <= it < 2
type Event = calm | fault(i16) | wild(F64) | reset(Position) | rule_out(Position)

// Every controller here integrates a twenty-first of the gap between its integral term and the
// output, each period. So that's all that any of them alone would keep of a fault.
test "handovers keep no more of any faults than integral action does" (
  actuator: Actuator,
  begins_by_hand: Bool,
  events: List<Event>,
) {
  settings = Settings { ..usual, output_limits: actuator.limits, minimum_stay: each(0s, 30s) }
  var bank = Supervisor([moderate, brisk], cautious, settings, rest), total_push = 0.0
  if begins_by_hand { _ = bank.observe(rest) }
  for event in events {
    match event {
      :calm => _ = control(edit bank, target, target)
      :fault(reading) => total_push += push_from(edit bank, F64(reading))
      :wild(reading) => total_push += push_from(edit bank, reading)
      :reset(index) => bank.reset(index)
      :rule_out(index) => _ = bank.rule_out(index)
    }
  }

  // This gets past any commands that repeat an output.
  _ = control(edit bank, target, target)
  while bank.stay() == 0s { _ = control(edit bank, target, target) }
  expect (bank.command(target, target) - rest.applied).abs() <= total_push / 21.0 * 1.001 + 1e-9
}

// Returns how far a reading moved the output from rest, or zero if the period was refused.
fn push_from(edit bank: Supervisor, reading: F64) -> F64 {
  (control(edit bank, target, reading) - rest.applied).abs() catch _ { 0.0 }
}
