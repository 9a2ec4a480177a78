// Keeps what one band has learned about the controllers: their scores, and who is ruled out.
import ./samples { Sample }
import ./scoring { Scorecard, Trial, Yardstick }

// The lists have an item for each candidate, in order.
pub data Scoreboard { cards: List<Scorecard>, fallback_card: Scorecard, is_out: List<Bool> }

pub fn Scoreboard.new(count: Size) -> Scoreboard {
  Scoreboard {
    cards: List.filled(count, Scorecard()),
    fallback_card: Scorecard(),
    is_out: List.filled(count, false),
  }
}

pub fn Scoreboard.scores(self) -> List<F64> { @cards.map(card => card.score) }

// Adds a sample to every controller's trial and card. If any of them would overflow, this returns
// false and changes nothing.
pub fn Scoreboard.record(
  edit self,
  edit trials: List<Trial>,
  edit fallback_trial: Trial,
  sample: Sample,
  yardstick: Yardstick,
  is_paused: Bool,
) -> Bool {
  require trials.size == @cards.size

  claim identical(@is_out, old @is_out)
    and @cards.size == old @cards.size
    and trials.size == @cards.size
  claim if not result {
    identical(self, old self)
      and identical(trials, old trials)
      and identical(fallback_trial, old fallback_trial)
  }

  claim if result {
    identical(
      (old fallback_trial).after(old @fallback_card, sample, yardstick, is_paused),
      some((fallback_trial, @fallback_card)),
    )
  }

  claim if result {
    every index, trial in old trials {
      identical(
        trial.after((old @cards)[index], sample, yardstick, is_paused),
        some((trials[index], @cards[index])),
      )
    }
  }

  var next_trials = List<Trial>(), next_cards = List<Scorecard>()
  next_trials.reserve(trials.size)
  next_cards.reserve(trials.size)
  for index, trial in trials {
    invariant next_trials.size == index and next_cards.size == index
    invariant every done in 0..index {
      identical(
        trials[done].after(@cards[done], sample, yardstick, is_paused),
        some((next_trials[done], next_cards[done])),
      )
    }

    (next_trial, next_card) =
      trial.after(@cards[index], sample, yardstick, is_paused) else return false
    next_trials.push(next_trial)
    next_cards.push(next_card)
  }

  (fallback_trial, @fallback_card) =
    fallback_trial.after(@fallback_card, sample, yardstick, is_paused) else return false
  trials = next_trials
  @cards = next_cards
  true
}

// If the candidate is ruled out, lets it back in, and cuts its score and the fallback's to the
// limit.
pub fn Scoreboard.reset(edit self, index: Size, limit: F64) {
  require index < @cards.size, index < @is_out.size, limit >= 0.0

  if not @is_out[index] { return }
  @is_out[index] = false
  @cards[index].forgive(limit)
  @fallback_card.forgive(limit)
}
