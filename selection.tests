import ./tests/helpers { outperformed, ruled_out }

const rules = Rules { minimum_stay: 10s, margin: 0.25, score_limit: 2.0 }

test "a better candidate waits for the whole stay, which then starts again" {
  var selector = Selector(2, rules), is_out = List.filled(2, false)
  expect selector.review(10s - 1us, [1.0, 0.0], 0.0, edit is_out) is none
  expect selector.review(1us, [1.0, 0.0], 0.0, edit is_out) == outperformed(:candidate(0), 1)
  expect selector.review(9s, [0.0, 1.0], 0.0, edit is_out) is none
  expect selector.review(1s, [0.0, 1.0], 0.0, edit is_out) == outperformed(:candidate(1), 0)
}

test "a better candidate needs the whole margin" {
  var selector = Selector(2, rules), is_out = List.filled(2, false)
  expect selector.review(1h, [1.0, 0.76], 0.0, edit is_out) is none
  expect selector.review(1s, [1.0, 0.75], 0.0, edit is_out) == outperformed(:candidate(0), 1)
}

test "the earliest of equal rivals wins, but none of them unseats an equal" {
  var selector = Selector(3, Rules { ..rules, margin: 0.0 }), is_out = List.filled(3, false)
  expect selector.review(1h, [1.0, 0.5, 0.5], 0.0, edit is_out) == outperformed(:candidate(0), 1)
  expect selector.review(1h, [0.5, 0.5, 0.5], 0.0, edit is_out) is none
}

test "a candidate over the limit is replaced with no stay and no margin" {
  var selector = Selector(2, rules), is_out = List.filled(2, false)
  expect selector.review(1s, [2.0, 2.0], 0.0, edit is_out) is none
  expect selector.review(1s, [2.01, 2.0], 0.0, edit is_out) == ruled_out(0, :candidate(1))
}

test "a ruled-out candidate stays out, however well it scores, until it's reset" {
  var selector = Selector(3, rules), is_out = List.filled(3, false)
  expect selector.review(1s, [1.0, 3.0, 3.0], 0.0, edit is_out) is none
  expect selector.review(1h, [1.0, 0.0, 0.5], 0.0, edit is_out) is none
  is_out[2] = false
  expect selector.review(1s, [1.0, 0.0, 0.5], 0.0, edit is_out) == outperformed(:candidate(0), 2)
}

test "the fallback takes over when none remain, and is never ruled out" {
  var selector = Selector(2, rules), is_out = List.filled(2, false)
  expect selector.review(1s, [3.0, 3.0], 9.0, edit is_out) == ruled_out(0, :fallback)
  expect selector.review(1h, [0.0, 0.0], 9.0, edit is_out) is none
}

test "leaving the fallback needs the stay and the margin" {
  var selector = Selector(1, rules), is_out = List.filled(1, false)
  expect selector.review(1s, [3.0], 1.0, edit is_out) == ruled_out(0, :fallback)
  is_out[0] = false
  expect selector.review(9s, [0.0], 1.0, edit is_out) is none
  expect selector.review(1s, [0.9], 1.0, edit is_out) is none
  expect selector.review(1s, [0.5], 1.0, edit is_out) == outperformed(:fallback, 0)
}

test "the fallback runs an empty bank" {
  var selector = Selector(0, rules), is_out = List.filled(0, false)
  expect selector.review(1h, [], 9.0, edit is_out) is none
  expect selector.in_charge == :fallback
}
