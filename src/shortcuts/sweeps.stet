// Tries many sets of weights that lie around one anchor on all the training queries, and only reads
// the signals of the results on each query's shortlist.

import parallel
import cpu/simd512
import ../core/input { Weights }
import ../core/judged { JudgedQuery }
import ../core/lanes { Batch, TopTens, lane_count, top_size }
import ../core/protection
import ../core/quality { Gains, Ndcg }
import ./fused { Finals, Shifts }
import ./lookahead { Lookahead }
import ./score_bounds { Anchor, Estimates, Offsets }
import ./sketch { Frame, Sketch }

// Enough parts to keep every core busy when queries differ in size.
const part_count = 128

// A longer shortlist goes to the exact lanes, which don't copy it, and pass over most of it.
const most_finalists = 1024

// A query with no more results than a top ten has no sketch.
type Entry { query: read JudgedQuery, sketch: Sketch? }

// `guarded` has the positions of the entries that have a protected result.
pub type Sweeper { entries: List<Entry>, guarded: List<Int>, frame: Frame }

// The frame has to be from a survey that covered the queries.
pub fn Sweeper.new(queries: [JudgedQuery], frame: Frame) -> Sweeper {
  entries = parallel.filled_by(queries.size, at => {
    query = queries[at]
    upcoming = queries[min(at + 1, queries.size - 1)].candidates
    is_long = query.size() > top_size
    Entry { query, sketch: if is_long { Sketch.new(query, frame, upcoming) } else { none } }
  })

  guarded =
    List.filled_by(entries.size, at => at).filter(at => not entries[at].query.protected.is_empty())
  Sweeper { entries, guarded, frame }
}

// Up to `lane_count` sets: their positions in the sweep, and the forms that the lanes need.
type Team { members: List<Int>, offsets: Offsets, shifts: Shifts, batch: Batch }

// Returns how many protected results each set displaces. Any anchor gives the same counts, but a
// near one is faster.
pub fn Sweeper.displaced_counts(self, anchor_weights: [F32], weight_sets: [Weights]) -> List<Int> {
  if @guarded.is_empty() { return List.filled(weight_sets.size, 0) }
  anchor = Anchor.new(anchor_weights, weight_sets, @frame)
  teams = form_teams(anchor, weight_sets)
  parts = @guarded.chunks(part_size(@guarded.size)).list()
  by_set(teams, parallel.map(parts, part => count_displaced(@entries, part, anchor, teams)))
}

// Returns each set's total NDCG, whatever the anchor.
pub fn Sweeper.totals(self, anchor_weights: [F32], weight_sets: [Weights]) -> List<Ndcg> {
  anchor = Anchor.new(anchor_weights, weight_sets, @frame)
  teams = form_teams(anchor, weight_sets)
  parts = @entries.chunks(part_size(@entries.size)).list()
  by_set(teams, parallel.map(parts, part => add_up(part, anchor, teams)))
    .map(units => Ndcg.units(units))
}

fn part_size(count: Size) -> Size { max(count.ceil_div(part_count), 1) }

// A number for each lane of each team.
type Tally = List<[Int; lane_count]>

// Adds up the tallies, and puts the sums in the order of the sweep's sets.
fn by_set(teams: [Team], tallies: [Tally]) -> List<Int> {
  var sums = List.filled(teams.sum(team => team.members.size), 0)
  for tally in tallies {
    for place, team in teams {
      for lane, at in team.members { sums[at] += tally[place][lane] }
    }
  }

  sums
}

fn form_teams(anchor: Anchor, weight_sets: [Weights]) -> List<Team> {
  var teams = parallel.map(team_order(anchor, weight_sets).chunks(lane_count).list(), members => {
    sets = members.map(at => weight_sets[at])
    Team {
      members,
      offsets: Offsets.new(anchor, sets),
      shifts: Shifts.new(anchor.weights, sets),
      batch: Batch.new(sets),
    }
  })

  // Each team's shortlist begins with the one before, so the nearest go first.
  teams.sort_by(team => team.offsets.longest)
  teams
}

// A team's work depends on its farthest set, and on how many signals its sets move. So the sets
// that move many come first, from far to near, and then those that move one, from near to far.
fn team_order(anchor: Anchor, weight_sets: [Weights]) -> List<Int> {
  keys = weight_sets.map(weights => {
    offset = anchor.offset(weights)
    squares = offset.sum(part => part * part)
    if offset.count(part => part != 0.0) <= 1 { squares } else { -squares }
  })

  List.filled_by(weight_sets.size, at => at).sorted_by(at => keys[at])
}

// One query's shortlist, and how much of it each team needs.
type Heat { listed: List<u32> = [], sizes: List<Size> }

// Returns each lane's total, in units of an Ndcg. Each query's sketch is fetched two turns before
// it's ranked, and its shortlist is drawn up one turn before, so that no turn waits for memory.
simd fn add_up(entries: [Entry], anchor: Anchor, teams: [Team]) -> Tally {
  simd512.enable()
  var totals = List.filled(teams.size, [0; lane_count])
  var estimates = Estimates.new(), finals = Finals.new(anchor.weights), ahead = Lookahead.new()
  var heat = Heat { sizes: List.filled(teams.size, 0) }, next_heat = copy heat
  for turn in -2..entries.size {
    if entries.get(turn + 2) is some(entry) and entry.sketch is some(sketch) {
      ahead.want_codes(sketch.codes)
      judged.prefetch(sketch.steps)
      judged.prefetch(sketch.lengths)
      judged.prefetch(sketch.leans)
    }

    if entries.get(turn + 1) is some(entry) {
      next_heat.draw_up(entry, anchor, teams, edit estimates, edit ahead)
    }

    ahead.fetch_all_rows()
    if entries.get(turn) is some(entry) and entry.query.ideal_gain > 0 {
      finals.enter(entry.query, heat.listed.first_items(most_finalists))
      for at, team in teams {
        listed = heat.listed[..heat.sizes[at]]
        fused_gains = if listed.size > most_finalists {
          none
        } else {
          finals.gains(entry.query, listed, team.shifts, team.batch, edit ahead)
        }

        gains = fused_gains else exact_gains(entry.query, listed, team.batch)
        quality.add_ndcgs(edit totals[at], gains, entry.query.ideal_gain)
      }
    }

    if entries.get(turn + 1) is some(entry) {
      for index in next_heat.listed.first_items(most_finalists) {
        ahead.want_row(entry.query.signals(index))
      }
    }

    swap(edit heat, edit next_heat)
  }

  totals
}

inline fn Heat.draw_up(
  edit self,
  entry: Entry,
  anchor: Anchor,
  teams: [Team],
  edit estimates: Estimates,
  edit ahead: Lookahead,
) {
  if entry.sketch is some(sketch) {
    estimates.update(sketch, anchor, edit @listed, edit ahead)
    for index in @listed { entry.query.candidates.prefetch(index) }
    for at, team in teams {
      size_before = @listed.size
      estimates.extend(sketch, team.offsets, edit @listed, edit ahead)
      for index in @listed[size_before..] { entry.query.candidates.prefetch(index) }
      @sizes[at] = @listed.size
    }
  } else {
    @listed = entry.query.order
    @sizes.fill(@listed.size)
  }
}

fn count_displaced(entries: [Entry], positions: [Int], anchor: Anchor, teams: [Team]) -> Tally {
  var counts = List.filled(teams.size, [0; lane_count])
  var heat = Heat { sizes: List.filled(teams.size, 0) }
  var estimates = Estimates.new()
  var ahead = Lookahead.new()
  for position in positions {
    entry = entries[position]
    heat.draw_up(entry, anchor, teams, edit estimates, edit ahead)
    for at, team in teams {
      tops = rank_exactly(entry.query, heat.listed[..heat.sizes[at]], team.batch)
      for lane in 0..team.batch.size {
        counts[at][lane] += entry.query.protected.count(
          each => not protection.is_in_place(each, tops, lane)
        )
      }
    }
  }

  counts
}

fn exact_gains(query: JudgedQuery, listed: [u32], batch: Batch) -> Gains {
  tops = rank_exactly(query, listed, batch)
  var gains = [u32(0); lane_count]
  for lane in 0..batch.size { gains[lane] = quality.gain(query, tops, lane) }
  gains
}

fn rank_exactly(query: JudgedQuery, listed: [u32], batch: Batch) -> TopTens {
  require listed.all(index => index < query.size())

  // Sorting a long shortlist could take longer than ranking the results that it leaves out.
  if listed.size > most_finalists { return lanes.rank(query, batch) }
  var by_number = copy listed
  by_number.sort_by_int(index => query.number(index))
  lanes.rank_among(query, by_number, batch)
}
