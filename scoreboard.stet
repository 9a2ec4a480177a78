// Keeps what one band has learned about the controllers: their scores, and who is ruled out.
import ./scoring { Scorecard }

// The lists have an item for each candidate, in order.
pub data Scoreboard { cards: List<Scorecard>, fallback_card: Scorecard, is_out: List<Bool> }

pub fn Scoreboard.new(count: Size) -> Scoreboard {
  Scoreboard {
    cards: List.filled(count, Scorecard()),
    fallback_card: Scorecard(),
    is_out: List.filled(count, false),
  }
}

pub fn Scoreboard.scores(self) -> List<F64> { @cards.map(card => card.score) }

// If the candidate is ruled out, lets it back in, and cuts its score and the fallback's to the
// limit.
pub fn Scoreboard.reset(edit self, index: Size, limit: F64) {
  require index < @cards.size, index < @is_out.size, limit >= 0.0

  if not @is_out[index] { return }
  @is_out[index] = false
  @cards[index].forgive(limit)
  @fallback_card.forgive(limit)
}
