// Sends drawn writes and questions through the routes, and checks each reply against the model.
import ../main { with_server }
import ../model
import ./clients { contributor }
import ./drawn

with main

// Returns the reports that were compared.
fn compare_with_model(seed: u32, rounds: Int) -> List<model.Answer> {
  var session = drawn.Session(contributor("ann"), seed), answers = List<model.Answer>()
  for _ in 0..rounds {
    answers += session.ask()
    for _ in 0..3 { session.change() }
  }

  answers
}

test "reports agree with a plain model, on drawn catalogs" (seed: u32) {
  set_time_limit(5m)
  with_server(() => _ = compare_with_model(seed, 10))
}

test "the drawn catalogs give every kind of line" {
  set_time_limit(5m)
  var answers = List<model.Answer>()
  for seed in 0..12 {
    with_server(() => answers += compare_with_model(u32(seed), 15))
  }

  budgeted = answers.filter(answer => answer.budget is not none)
  left_out = budgeted.flat_map(answer => answer.audience.filter(line => line.is_left_out == true))
  expect left_out.count(line => line.outcome == "unsupported") >= 10
  expect left_out.count(line => line.outcome == "unknown") >= 10

  answers.retain(answer => answer.budget is none)
  lines = answers.flat_map(answer => copy answer.audience)
  expect lines.count(line => line.outcome == "fully_served") >= 10
  expect lines.count(line => line.load is some([_, _, ..])) >= 10
  expect lines.count(line => line.blocked_by is some([_, _, ..])) >= 10
  expect lines.count(line => line.in_doubt is not none) >= 10
  expect lines.count(line => not line.is_recorded) >= 10
  expect answers.any(answer => answer.blockers.any(blocker => blocker.needed_by.size > 1))
}

test "reports for sites that already load some fallbacks agree with the plain model" {
  set_time_limit(5m)
  var lines = List<model.Line>()
  for seed in 0..9 {
    with_server(() => {
      var session = drawn.Session(contributor("ann"), u32(seed))
      for _ in 0..12 {
        answers = session.ask(already_loaded: session.some_fallbacks())
        lines += answers.flat_map(answer => copy answer.audience)
        session.change()
      }
    })
  }

  expect lines.count(line => line.load is some([])) >= 10
  expect lines.count(line => line.load is some([_, ..])) >= 10
  expect lines.count(line => line.is_left_out == true) >= 10
}
