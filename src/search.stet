// Improves weights over several rounds. Nothing here is given a held-back query.

import ./input { Weights }
import ./judged { JudgedQuery }
import ./proposals { Proposer }
import ./quality { Ndcg }
import ./screening { Screen }
import ./sketch { Frame }
import ./spreads
import ./trials { Trial }

pub type SetCount = Size where it >= 1

pub data Options {
  rounds: Size = 20,

  // How many random sets of weights a round tries. A multiple of 16 fills every lane.
  sets_per_round: SetCount = 256,

  seed: Int = 0,
}

// `progress` has the best trial's mean NDCG after each round.
pub data Choice { best: Trial, progress: List<Ndcg> }

// One in this many of a round's trials steers the next round.
const elite_share = 8

pub fn choose(training: [JudgedQuery], start: Weights, options: Options) -> Choice {
  survey = spreads.survey(training, start.size)
  var proposer = Proposer.new(survey.spreads, options.seed)
  screen = Screen.new(training, Frame.new(survey, start))
  var best = trials.best(screen, start, [start], 1)[0], center = copy start, progress = List<Ndcg>()
  for _ in 0..options.rounds {
    // The trials are averaged below, so they all have to be on one scale.
    scaled_best = proposer.scaled_like(best.weights, start)
    weight_sets = propose_round(edit proposer, center, scaled_best, options.sets_per_round)
    elite = trials.best(screen, center, weight_sets, weight_sets.size.ceil_div(elite_share))

    // The best trials' random errors largely cancel, so with many signals their average points
    // uphill better than any one of them does.
    uphill = proposals.average(elite.map(trial => trial.weights))
    ahead = trials.best(screen, center, proposals.along_line(center, uphill), 1)

    // The center moves even if nothing improved, so that the search can cross a plateau. Steps tend
    // to lengthen it, so without scaling it would grow in every round.
    center = proposer.scaled_like(ahead[0].weights, start)
    if elite[0].outcome.beats(best.outcome) { best = elite[0] }
    if ahead[0].outcome.beats(best.outcome) { best = ahead[0] }
    progress.push(quality.mean(best.outcome.total, training.size))
  }

  Choice { best, progress }
}

// Most sets scatter around the center. The rest change just one of the best weights, which seldom
// displaces a protected result.
fn propose_round(
  edit proposer: Proposer,
  center: [F32],
  best: [F32],
  count: Size,
) -> List<Weights> {
  List.filled_by(count, at => {
    if at % 4 == 3 { proposer.move_one(best) } else { proposer.move_all(center) }
  })
}
