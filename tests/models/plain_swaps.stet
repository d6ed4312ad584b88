// Picks the two results to swap when a protected one is displaced. It shares only types with the
// package.

import ranksweep { Candidate, Query, Weights }
import ./plain

// The result that has to rise, and the one that it has to pass.
pub fn next_swap(query: Query, weights: Weights) -> (Candidate, Candidate)? {
  top = plain.top_ten(query, weights).map(number => plain.result_of(query, number))
  displaced = plain.displaced(query, weights).sorted().map(number => plain.result_of(query, number))
  for pin in displaced {
    above = top.first_items(allowed(pin).1)
    if above.has(pin) { continue }
    for rival in reverse above {
      if allowed(rival).1 > allowed(pin).1 and rival.signals != pin.signals { return (pin, rival) }
    }
  }

  for pin in displaced {
    place = top.find(pin) else continue
    if place + 1 >= allowed(pin).0 { continue }
    for rival in top[place..] {
      if allowed(rival).0 < allowed(pin).0 and rival.signals != pin.signals { return (rival, pin) }
    }
  }

  none
}

// A result's best and worst positions, where 11 is anywhere below a top ten.
fn allowed(candidate: Candidate) -> (Int, Int) {
  match candidate.required {
    none => (1, 11)
    some(:at(position)) => (position, position)
    some(:in_top(count)) => (1, count)
  }
}
