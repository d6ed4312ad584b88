// What callers pass in, and the reasons that it can be refused.

import ./rules

// How relevant a person judged a result to be, where 0 is not at all.
pub type Grade = u8

// A position in a top ten, where 1 is the best.
pub type Position = Int where 1 <= it <= 10

// Where a protected result has to be: exactly at a position, or at least that high.
pub type Placement = at(Position) | in_top(Position)

pub fn Placement.allows(self, position: Position) -> Bool {
  match self {
    :at(required) => position == required
    :in_top(lowest) => position <= lowest
  }
}

// A judged result. Its number is unique within its query, and the lower number wins a tie.
pub data Candidate {
  number: Int,
  signals: List<F32>,
  grade: Grade,
  required: Placement? = none,  // Setting this protects the result.
}

pub data Query { name: Text, candidates: List<Candidate> }

// One weight for each signal.
pub type Weights = List<F32>

// What the tuned weights may be. A signal is given by its index, from 0.
pub data Limits { ranges: List<Range> = [], orders: List<Order> = [] }

// The ends are included, so equal ends freeze the weight.
pub data Range { signal: Int, lowest: F32? = none, highest: F32? = none }

// The weight of the signal `higher` is at least that of `lower`.
pub data Order { higher: Int, lower: Int }

// Keeps scores finite, since a NaN has no place in a sort. A product is then at most 1e30, and a
// sum of such F32s stops growing near 2e37, however many there are.
pub const max_magnitude: F32 = 1.0e15

pub type Problem =
  | weight_out_of_range(Int)  // Holds the index of the weight's signal.
  | uneven_weight_sets
  | no_weights
  | no_training_queries
  | repeated_query(Text)
  | bad_query(Text, Flaw)      // Holds the query's name.
  | displaced(Text, Int)       // Holds the query's name, and the protected result's number.
  | bad_limit(Int, LimitFlaw)  // Holds the index of a signal that's involved.

// What's wrong with a query. Each Int is a result's number.
pub type Flaw =
  | repeated_result(Int)
  | wrong_signal_count(Int)
  | signal_out_of_range(Int)
  | too_many_results  // A lane holds a result's index in a u32.

pub type LimitFlaw = no_such_signal | repeated_range | end_out_of_range | impossible

pub Problem is Shown {
  fn text(self) -> Text {
    match self {
      :weight_out_of_range(signal) => "weight {signal} isn't a number from -1e15 to 1e15"
      :uneven_weight_sets => "the sets of weights differ in size"
      :no_weights => "there are no weights to tune"
      :no_training_queries => "there are no training queries"
      :repeated_query(name) => "query \"{name}\" is listed twice"
      :bad_query(name, flaw) => "query \"{name}\": {describe(flaw)}"
      :displaced(name, number) =>
        "query \"{name}\": the best weights found put protected result {number} out of position"
      :bad_limit(signal, flaw) => "limits on signal {signal}: {describe_limit(flaw)}"
    }
  }
}

fn describe(flaw: Flaw) -> Text {
  match flaw {
    :repeated_result(number) => "result {number} is listed twice"
    :too_many_results => "it has more than {u32.max_value()} results"
    :wrong_signal_count(number) => "result {number} doesn't have one signal for each weight"
    :signal_out_of_range(number) => "a signal of result {number} isn't a number from -1e15 to 1e15"
  }
}

table describe_limit(flaw: LimitFlaw) -> Str {
  :no_such_signal   => "there's no such signal"
  :repeated_range   => "it has two ranges"
  :end_out_of_range => "an end of its range isn't a number from -1e15 to 1e15"
  :impossible       => "its own range or an order needs its weight to be above its highest"
}

// This is false of a NaN.
pub fn is_in_range(value: F32) -> Bool { value.abs() <= max_magnitude }

pub fn check_weights(weights: [F32]) {
  claim succeeds == rules.are_in_range(weights)

  if weights.find_where(weight => not is_in_range(weight)) is some(signal) {
    fail Problem.weight_out_of_range(signal)
  }
}

pub fn check_weight_sets(weight_sets: [Weights]) {
  claim succeeds
    == (weight_sets.is_empty() or rules.are_valid_sets(weight_sets, weight_sets[0].size))

  for weights in weight_sets {
    if weights.size != weight_sets[0].size { fail Problem.uneven_weight_sets }
    check_weights(weights)
  }
}

// A query that's in both lists isn't held back, and a report couldn't tell apart two in one list.
pub fn check_names(training: [Query], held_back: [Query]) {
  claim succeeds == (training + held_back).all_distinct(query => query.name)

  names = training.map(query => query.name) + held_back.map(query => query.name)
  prove every at, name in names { name == (training + held_back)[at].name }
  var seen = Set<Text>()
  for at, name in names {
    invariant names[..at].all_distinct(each => each)
    invariant every each: Text { seen.has(each) == names[..at].has(each) }

    if seen.has(name) { fail Problem.repeated_query(name) }
    seen.add(name)
  }
}
