test "the demo gains overall, and names the one query that wanted fresh pages" {
  report = tune_help_site()
  expect report.held_back.gain() > 0.1
  expect report.training.queries[0].top_ten_after[0] == 1
  expect describe(report).lines()[2..] == ["Worse: holiday hours, from [2, 1] to [1, 2]"]
}
