import ./examples { record, version }

test "a record stands until the next, in whatever order they come" {
  var history = [
    record("9", :supported),
    record("10", :broken),
    record("10.2", :supported),
    record("20", :missing),
  ]
  if each(false, true) { history.reverse() }

  expect support_in(history, version(each("9", "9.9", "10.2", "19"))) == :present
  expect support_in(history, version(each("8", "10", "10.1", "20", "999999"))) == :absent
}

expect support_in([], version("1")) == :unknown
expect support_in([record("5", each(:broken, :missing))], version("4")) == :unknown
expect support_in([record("5", :broken), record("6", :supported)], version("4")) == :unknown
expect support_in([record("5", :broken), record("5", :supported)], version("5")) == :absent

test "two first records that disagree say nothing of earlier versions, in either order" {
  var history = [record("5", :supported), record("5", :broken)]
  if each(false, true) { history.reverse() }
  expect support_in(history, version("4")) == :unknown
}
