// Pins the answers that can surprise a user, and that README.md has to warn of.
import supervisor { Controller, Gains, Sample, Settings, Supervisor }
import ./helpers { control, rounded, ruled_out }
import ./rig { Rig, banded, brisk, candidates, cautious, rest, usual }

// The load flickers across a boundary, and no candidate is allowed on both sides of it. This
// returns the commands, and who took over at each handover.
fn with_noisy_load(deadband: F64) -> (Text, List<Controller>) {
  settings = Settings { ..banded, deadband }
  var bank = Supervisor(candidates, cautious, settings, Sample { ..rest, load: 7.9 })
  for (band, index) in [(1, 2), (2, 0), (2, 1)] { expect bank.rule_out_in(band, index) is none }

  var commands = List<F64>(), leaders = List<Controller>()
  for load in [8.1, 7.9, 8.1, 7.9, 8.1, 7.9] {
    applied = bank.command(55.0, 45.0)
    commands.push(applied)
    if bank.observe(Sample { ..rest, applied, load }) is some(handover) {
      leaders.push(handover.to)
    }
  }

  (rounded(commands, 3), leaders)
}

test "a handover at every sample freezes the output" {
  (commands, leaders) = with_noisy_load(deadband: 0.0)
  expect commands == "39.675 39.675 39.675 39.675 39.675 39.675"
  expect leaders == [2, 0, 2, 0, 2, 0].map(index => Controller.candidate(index))
}

test "a deadband keeps a noisy load from causing that" {
  (commands, leaders) = with_noisy_load(deadband: 0.25)
  expect commands == "39.675 39.850 40.025 40.200 40.375 40.550"
  expect leaders == []
}

test "a target that moves at a repeat loses its proportional response" {
  (first_target, commands) = each((55.0, "36.00 37.25 38.50"), (45.0, "36.00 62.25 63.50"))
  var bank = Supervisor([brisk, brisk], cautious, usual, rest)
  expect bank.rule_out(0)?.to == :candidate(1)
  expect rounded([first_target, 55.0, 55.0].map(target => control(edit bank, target, 45.0)), 2)
    == commands
}

test "a handover can take back a period of integral action" {
  (hands_over, expected) =
    each((false, "60.00 68.00 69.60 69.92"), (true, "60.00 60.00 36.00 63.20"))
  twin = Gains { proportional: 0.0, integral: 0.08 }
  start = Sample { applied: 20.0, measurement: 20.0 }
  var bank = Supervisor([twin, twin], cautious, Settings { ..usual, period: 10s }, start)

  // Each later reading is the previous command.
  var commands: List<F64> = [control(edit bank, 70.0, 20.0)]
  if hands_over { expect bank.rule_out(0)?.to == :candidate(1) }
  for previous in 0..3 { commands.push(control(edit bank, 70.0, commands[previous])) }
  expect rounded(commands, 2) == expected
}

test "errors from an old visit to a band can undo a reset" {
  high_flow = Sample { ..rest, load: 12.0 }
  var bank = Supervisor(candidates, cautious, banded, high_flow)
  _ = bank.observe(Sample { applied: 0.0, measurement: 850.0, load: 12.0 })
  expect bank.ruled_out_in(2) == [true, true, true]
  for _ in 0..20_000 { _ = bank.observe(Sample { ..rest, load: 2.0 }) }
  for index in 0..3 { bank.reset_in(2, index) }
  expect bank.scores_in(2) == [1.5, 1.5, 1.5] and bank.fallback_score_in(2) == 1.5

  for _ in 0..120 { _ = bank.observe(high_flow) }
  expect bank.ruled_out() == [false, false, false]
  _ = bank.observe(high_flow)
  expect bank.ruled_out() == [true, true, true] and rounded(bank.scores(), 2) == "36.44 36.44 36.44"
  expect bank.in_charge() == :fallback
}

// The flow changes band at second 600, and the target is lower for the next two minutes.
fn after_target_dips(settings: Settings) -> Rig {
  var plant = Rig([brisk], 8.5, settings)
  plant.run(45.0, seconds: 600)
  plant.flow = 7.5
  plant.run(30.0, seconds: 120)
  plant.run(45.0, seconds: 480)
  plant
}

test "a target that moves during settling can rule out a good candidate" {
  expect after_target_dips(banded).handovers == [(724, ruled_out(0, :fallback))]
  expect after_target_dips(Settings { ..banded, settling_time: 0s }).handovers == []
}
