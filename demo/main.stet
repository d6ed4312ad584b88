// Tunes two weights for a small help site, whose search leans too much on freshness.

import ranksweep { Candidate, Grade, Query, Report }

fn page(number: Int, text_match: F32, freshness: F32, grade: Grade) -> Candidate {
  Candidate { number, signals: [text_match, freshness], grade }
}

fn query(name: Str, candidates: [Candidate]) -> Query { Query { name, candidates } }

fn tune_help_site() -> Report {
  // The judges didn't care for the recall notice, but it has to stay first.
  recall_notice = Candidate { ..page(1, 0.6, 1.0, 1), required: :at(1) }
  training = [
    query("kettle", [recall_notice, page(2, 0.9, 0.2, 3), page(3, 0.3, 0.5, 0)]),
    query("descale", [page(1, 0.2, 0.9, 0), page(2, 0.9, 0.1, 3), page(3, 0.6, 0.4, 2)]),
    query("returns", [page(1, 0.8, 0.3, 3), page(2, 0.4, 0.8, 1), page(3, 0.1, 1.0, 0)]),
  ]
  held_back = [
    query("warranty", [page(1, 0.3, 0.9, 0), page(2, 0.9, 0.2, 3), page(3, 0.5, 0.6, 1)]),
    query("spare lid", [page(1, 0.1, 0.8, 0), page(2, 0.8, 0.1, 2)]),
    query("holiday hours", [page(1, 0.9, 0.1, 1), page(2, 0.3, 0.9, 3)]),
  ]

  ranksweep.tune(training, held_back, [1.0, 2.0])
}

fn describe(report: Report) -> Text {
  var text = "Weights: text match {report.weights[0]}, freshness {report.weights[1]}\n"
  text += "Gain in NDCG on held-back queries: {report.held_back.gain()}"
  for change in report.held_back.worse {
    text += "\nWorse: {change.name}, from {change.top_ten_before} to {change.top_ten_after}"
  }

  text
}

fn main() { Console.print(describe(tune_help_site())) }
