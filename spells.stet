// Times a spell, which is a run of samples whose outputs are all at or beyond the same limit.
import ./limits { Limits }

pub type Side = low | high

// The side is none if there's no spell. The age is a period for each sample before the latest one.
pub data Spell { side: Side? = none, age: Duration = 0s }

pub fn Spell.after(self, applied: F64, limits: Limits, period: Duration) -> Spell {
  if limits.low < applied < limits.high { return Spell {} }
  side = if applied <= limits.low { Side.low } else { :high }
  Spell { side, age: if @side == side { @age + period } else { 0s } }
}

// Whether the latest sample goes unscored. No controller could do better while the actuator is
// stuck at a limit, but one that swings between the limits has to be caught, so short spells count.
pub fn Spell.pauses_scoring(self, averaging_time: Duration) -> Bool {
  // Halving the averaging time instead would round it down.
  @age * 2 >= averaging_time
}
