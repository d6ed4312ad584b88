// A slow and obvious model, for the tests and the benchmark. Its code shares only types with the
// package.

part proofs/plain

import ranksweep { Candidate, Query }
import /src/core/rules

pub fn score(candidate: Candidate, weights: [F32]) -> F32 {
  claim identical(result, rules.score(candidate.signals, weights))

  var sum = F32(0)
  for signal, weight in weights {
    invariant identical(sum, rules.partial_score(candidate.signals, weights, signal))

    sum += weight * candidate.signals[signal]
  }

  sum
}

// Sorts by number, and then stably by falling score.
pub fn top_ten(query: Query, weights: [F32]) -> List<Int> {
  // What the claims call a top ten is what this stable sort gives.
  claim if rules.can_rank(query.candidates, weights) {
    result == rules.top_numbers(query.candidates, weights)
  }

  var scored = query.candidates.map(candidate => (candidate.number, score(candidate, weights)))
  spec unsorted = scored
  scored.sort_with((a, b) => a.0 < b.0)
  spec by_number = scored
  scored.sort_with((a, b) => a.1 > b.1)
  prove if rules.can_rank(query.candidates, weights) {
    identical(scored, pairs(rules.ranking(query.candidates, weights), weights))
  } by {
    prove identical(unsorted, pairs(query.candidates, weights))
    scores_can_be_sorted(by_number, query.candidates, weights)
    two_sorts_give_the_ranking(by_number, scored, query.candidates, weights)
  }

  scored.first_items(10).map(((number, _)) => number)
}

pub fn top_grades(query: Query, weights: [F32]) -> List<u8> {
  top_ten(query, weights).map(number => result_of(query, number).grade)
}

pub fn result_of(query: Query, number: Int) -> read Candidate {
  query.candidates.first_where(each => each.number == number)
    else panic("only a query's own results are looked up")
}

// NDCG at ten, by the textbook's formula.
pub fn ndcg(query: Query, weights: [F32]) -> F64 {
  ideal = discounted_gain(query.candidates.map(candidate => candidate.grade).sorted().reversed())
  if ideal == 0.0 { 0.0 } else { discounted_gain(top_grades(query, weights)) / ideal }
}

fn discounted_gain(grades: [u8]) -> F64 {
  var sum = 0.0
  for place, grade in grades.first_items(10) { sum += F64(grade) / F64(place + 2).log2() }
  sum
}

// The numbers of the protected results that aren't where they're required.
pub fn displaced(query: Query, weights: [F32]) -> List<Int> {
  top = top_ten(query, weights)
  query.candidates.filter(candidate => is_displaced(candidate, top)).map(each => each.number)
}

fn is_displaced(candidate: Candidate, top: [Int]) -> Bool {
  match candidate.required {
    none => false
    some(:at(position)) => top.get(position - 1) != candidate.number
    some(:in_top(count)) => not top.first_items(count).has(candidate.number)
  }
}
