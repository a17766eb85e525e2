// Reads a report in few enough words for a test to compare.
import ../model

pub fn shipped_in(answer: model.Answer) -> List<Text> {
  answer.shipment.fallbacks.map(fallback => copy fallback.name)
}

pub fn expect_smallest(answer: model.Answer, bytes: Int, names: [Text]) {
  expect (answer.shipment.bytes, answer.shipment.is_smallest) == (bytes, true)
  expect shipped_in(answer) == names.sorted()
}

pub fn left_out_in(answer: model.Answer) -> List<Text> {
  answer.audience.filter(line => line.is_left_out is not none).map(line => {
    expect line.is_left_out == true and line.load is none
    "{line.browser} {line.version}: {line.outcome} {(line.blocked_by else line.in_doubt else []).join(" ")}"
  })
}

pub fn totals_in(answer: model.Answer) -> Text {
  answer.visitors.values().map(n => "{n}").join(" ")
}

pub fn blockers_in(answer: model.Answer) -> Text {
  answer.blockers.map(blocker => "{blocker.feature} {blocker.visitors}").join(", ")
}

pub fn loads_in(answer: model.Answer) -> Text {
  answer.audience
    .filter_map(line => line.load.map(load => "{line.browser} {line.version} [{load.join(" ")}]"))
    .join(", ")
}

pub fn run_orders_in(answer: model.Answer) -> Text {
  answer.audience
    .filter_map(line => line.run_order.map(order => "{line.version} [{order.join(" ")}]"))
    .join(", ")
}
