// Checks a query once, and works out the order of its results' numbers. The results stay in the
// caller's lists, since they're nearly all of the input.

part proofs/judged

import parallel
import sorted/numbers
import ./input { Candidate, Flaw, Grade, Placement, Problem, Query }
import ./quality
import ./rules

// How many results ahead a pass over all of them fetches their signals.
pub const lead = 8

pub data Protected { index: Size, required: Placement }

// A result's *index* is its place in the caller's list.
pub type JudgedQuery {
  pub readonly name: Str,
  pub readonly candidates: [Candidate],
  pub readonly signal_count: Size,

  // These two are in order of the results' numbers, and `order` has every index.
  pub readonly order: List<u32>,
  pub readonly protected: List<Protected>,

  // The discounted gain of the best possible top ten.
  pub readonly ideal_gain: Int,
}
  claim rules.are_valid(@candidates, @signal_count)
  claim has_each_index(@order, @candidates.size) and is_by_number(@candidates, @order)
  claim @ideal_gain == rules.ideal_gain(@candidates.map(candidate => candidate.grade))
  // `protected` has every requirement that the caller gave, and no other.
  claim every index, candidate in @candidates {
    candidate.required is none or any each in @protected { each.index == index }
  }
  claim every each in @protected {
    each.index < @candidates.size and @candidates[each.index].required == each.required
  }

spec fn has_each_index(order: [u32], size: Int) -> Bool {
  order.size == size
    and order.all_distinct(index => index)
    and (every index in order { index < size })
    and every wanted in 0..size {
      any index in order { index == wanted }
    }
}

// Whether these are the indexes of some of the results, with their numbers rising.
pub spec fn is_by_number(candidates: [Candidate], listed: [u32]) -> Bool {
  (every index in listed { index < candidates.size }) and every at in 0..listed.size {
    every earlier in 0..at {
      candidates[listed[earlier]].number < candidates[listed[at]].number
    }
  }
}

// Whether this is the caller's query.
pub spec fn JudgedQuery.is_of(self, query: Query, signal_count: Int) -> Bool {
  @name == query.name and identical(@candidates, query.candidates) and @signal_count == signal_count
}

pub fn JudgedQuery.size(self) -> Size { @candidates.size }
pub fn JudgedQuery.number(self, index: Int) -> Int { @candidates[index].number }
pub fn JudgedQuery.grade(self, index: Int) -> Grade { @candidates[index].grade }
pub fn JudgedQuery.signals(self, index: Int) -> [F32] { @candidates[index].signals }

// Starts loading each of the 64-byte lines that the values are in.
pub inline fn prefetch(values: [F32]) {
  for at in 0..values.size by 16 { values.prefetch(at) }
  values.prefetch(values.size - 1)
}

pub fn check_all(queries: [Query], signal_count: Size) -> List<JudgedQuery> {
  claim succeeds == rules.are_valid_queries(queries, signal_count)
  claim succeeds or fails :bad_query(_, _)
  claim if succeeds {
    result.size == queries.size
      and every at, query in queries { result[at].is_of(query, signal_count) }
  }

  parallel.filled_by(queries.size, at => check(queries[at], signal_count))
}

pub fn check(query: Query, signal_count: Size) -> JudgedQuery {
  claim succeeds == rules.are_valid(query.candidates, signal_count)
  claim if succeeds { result.is_of(query, signal_count) }

  check_results(query, signal_count) catch flaw { fail Problem.bad_query(query.name, flaw) }
}

fn check_results(query: Query, signal_count: Size) -> JudgedQuery {
  claim succeeds == rules.are_valid(query.candidates, signal_count)
  claim if succeeds { result.is_of(query, signal_count) }

  candidates = query.candidates[..]
  if candidates.size > u32.max_value() { fail Flaw.too_many_results }
  check_signals(candidates, signal_count)
  order = order_by_number(candidates)
  var protected = List<Protected>()
  for at, index in order {
    invariant is_by_number(candidates, order[..at])
    invariant every done in order[..at] {
      candidates[done].required is none or any each in protected { each.index == done }
    }

    candidate = candidates[index]
    if at > 0 and candidates[order[at - 1]].number == candidate.number {
      fail Flaw.repeated_result(candidate.number)
    }

    if candidate.required is some(required) { protected.push(Protected { index, required }) }
  }

  ideal_gain = quality.ideal_gain(candidates.map(candidate => candidate.grade))
  JudgedQuery { name: query.name, candidates, signal_count, order, protected, ideal_gain }
}

simd fn check_signals(candidates: [Candidate], signal_count: Size) {
  claim succeeds == every each in candidates { rules.has_valid_signals(each, signal_count) }

  for at, candidate in candidates {
    if candidates.get(at + lead) is some(later) { prefetch(later.signals) }
    if candidate.signals.size != signal_count { fail Flaw.wrong_signal_count(candidate.number) }
    var strays: u32 = 0
    for value in candidate.signals {
      strays |= if input.is_in_range(value) { 0 } else { 1 }
    }

    if strays != 0 { fail Flaw.signal_out_of_range(candidate.number) }
  }
}

fn order_by_number(candidates: [Candidate]) -> List<u32> {
  require candidates.size <= u32.max_value()
  claim has_each_index(result, candidates.size)
  claim result.sorted((a, b) => candidates[a].number < candidates[b].number)

  var lowest = Int.max_value(), highest = Int.min_value()
  for at, candidate in candidates {
    invariant every done in candidates[..at] { lowest <= done.number <= highest }

    (lowest, highest) = (min(lowest, candidate.number), max(highest, candidate.number))
  }

  // Plain numbers sort fastest, so if there's room, each one carries its position.
  size = candidates.size
  position_bits = u64(size).bit_width()
  if size > 0 and i128(highest) - lowest < 1 << (62 - position_bits) {
    var keys = List.filled_by(size, at => key_of(candidates[at].number - lowest, at, position_bits))
    spec unsorted = keys
    numbers.sort_ints(edit keys)
    order = keys.map(key => u32(key & ((1 << position_bits) - 1)))
    proof sorted_keys_give_the_order(candidates, lowest, position_bits, unsorted, keys, order)
    return order
  }

  var order = List.filled_by(size, at => u32(at))
  order.sort_by_int(at => candidates[at].number)
  order
}

inline fn key_of(rise: Int, position: Int, position_bits: Int) -> Int {
  proved require 0 <= position_bits <= 62, 0 <= position < 1 << position_bits
  proved require 0 <= rise < 1 << (62 - position_bits)
  claim result >= 0 and result >> position_bits == rise
  claim result & ((1 << position_bits) - 1) == position

  (rise << position_bits) | position
}
