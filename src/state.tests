test "a full table keeps counting the commands that it has, and owns up to the rest" {
  var state = State { edition: Edition { report: Frozen.of([]) } }
  for number in 0..max_unexplained + 3 {
    state.count_unexplained(Attempt { state: "start", command: "GET {number}" })
  }

  repeated = Attempt { state: "start", command: "GET 7" }
  state.count_unexplained(repeated)
  rows = state.list_unexplained()
  expect rows.size == max_unexplained
  expect rows[0] == (repeated, 2)
  expect state.unlisted_count == 3
}
