import ./samples { at }

test "busy peers leave listings a tenth of the time, and quiet ones leave them all of it" {
  var schedule = Schedule.new()
  for session in 1..=3 { schedule.add(Order { session, query: :sources }) }
  expect schedule.begin(at(0s), are_peers_quiet: false)?.session == 1
  expect schedule.begin(at(0s), are_peers_quiet: true) is none

  schedule.end(at(1s), time_taken: 1s)
  expect schedule.begin(at(9999ms), are_peers_quiet: false) is none
  expect schedule.begin(at(10s), are_peers_quiet: false)?.session == 2

  schedule.end(at(11s), time_taken: 1s)
  expect schedule.begin(at(11s), are_peers_quiet: true)?.session == 3
}
