// Cases in which two signals nearly copy each other.

import ranksweep { Limits, Query }
import /tests/edits { scale_signal, set_signal }
import ./checks { tune_to }
import ./inputs { formula_set, freezing, from_zero, mix_fifth_into_first, ones }

fn main() {
  difference_that_matters()
  useless_difference()
}

fn difference_that_matters() {
  _ = tune_to("near copies", 0.98, with_near_copies(100.0), ones(6))
  _ = tune_to("a frozen near copy", 0.98, with_near_copies(100.0), ones(6), freezing(0, 3.0))
  _ = tune_to("less near copies", 0.98, with_near_copies(30.0), ones(6))
  _ = tune_to("near copies in far units", 0.98, with_near_copies(100.0, -1024.0), ones(6))
}

// The fifth signal all but repeats the first, and the judges don't care how they differ.
fn useless_difference() {
  var queries = formula_set()
  set_signal(edit queries, 4, signals => signals[0] + signals[4] / 5000.0)
  _ = tune_to("a useless difference and one digit", 0.99, queries, ones(6), digits: 1)
  _ = tune_to("a useless difference and signs", 0.94, queries, ones(6), Limits {
    ranges: from_zero(6),
  })
}

fn with_near_copies(factor: F32, unit: F32 = 1.0) -> List<Query> {
  var queries = formula_set()
  mix_fifth_into_first(edit queries, factor)
  scale_signal(edit queries, 4, unit)
  queries
}
