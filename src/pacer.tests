import ./samples { at }

test "a round begins at once if the last was at least five seconds ago" {
  var pacer = Pacer.new()
  expect pacer.request(at(0s))
  expect not pacer.request(at(5s - 1us))

  // That one also answers the request that was waiting.
  expect pacer.request(at(5s))
  expect not pacer.tick(at(1h))
}

test "requests that come too soon share one round, which the next is counted from" {
  var pacer = Pacer.new()
  expect pacer.request(at(0s))
  for seconds in 0..5 {
    expect not pacer.request(at(seconds * 1s)) and not pacer.tick(at(seconds * 1s))
  }

  expect pacer.due == at(5100ms) and pacer.tick(at(5100ms))
  expect pacer.due is none and not pacer.request(at(10s))
}
