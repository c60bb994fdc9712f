// Returns a governor with one source, of which it has learned nothing.
fn new_source() -> (Governor, SourceId) {
  var governor = Governor.new()
  id = governor.add_source()
  (governor, id)
}

test "a sleeping worker is woken once, however many events follow" {
  var (governor, id) = new_source()
  expect governor.arrived(id) == :wake
  expect governor.arrived(id) == :nothing
}

test "a worker sleeps only after a last check" {
  var (governor, id) = new_source()
  expect governor.polled(id, 0) == :last_check
  expect governor.polled(id, 0) == :sleep
  expect governor.arrived(id) == :wake
}

test "a last check that finds an event has to be made again" {
  var (governor, id) = new_source()
  expect governor.polled(id, 0) == :last_check
  expect governor.polled(id, 1) == :poll_again
  expect governor.polled(id, 0) == :last_check
}

test "an event that arrives between the last check and its report keeps the worker up" {
  var (governor, id) = new_source()
  expect governor.polled(id, 0) == :last_check
  expect governor.arrived(id) == :nothing
  expect governor.polled(id, 0) == :last_check
}

test "one source's last check doesn't count for another" {
  var (governor, id) = new_source()
  other = governor.add_source()
  expect governor.polled(id, 0) == :last_check
  expect governor.polled(other, 0) == :last_check
}
