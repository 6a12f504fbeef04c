import ./helpers { examples_of }

fn refused() -> Edition { Edition { report: Frozen.of(["refused"]) } }

fn accepted(greeting: Str) -> Edition {
  Edition {
    machine: Frozen.of(machine.merge(examples_of(["S: {greeting}"]))),
    report: Frozen.of([greeting]),
  }
}

test "a full table keeps counting the commands that it has, and owns up to the rest" {
  var state = State(refused())
  for number in 0..max_unexplained + 3 {
    state.count_unexplained(Attempt { state: "start", command: "GET {number}" })
  }

  repeated = Attempt { state: "start", command: "GET 7" }
  state.count_unexplained(repeated)
  rows = state.tally().still_unexplained()
  expect rows.size == max_unexplained
  expect rows[0] == (repeated, 2)
  expect state.tally().unlisted_count == 3

  _ = state.take_tally()
  state.count_unexplained(Attempt { state: "start", command: "NEW" })
  expect state.tally().counts.size == 1 and state.tally().unlisted_count == 0
}

fn State.load(edit self, transcript: Str) {
  merged = machine.merge(examples_of([transcript]))
  edition = Edition { machine: Frozen.of(merged), report: Frozen.of(["accepted"]) }
  @finish_load(@begin_load(), edition)
}

test "once a page explains the commands that filled the list, a new one is listed" {
  var state = State(refused())
  for number in 0..max_unexplained {
    state.count_unexplained(Attempt { state: "start", command: "GET {number}" })
  }

  state.load(`C: GET {key}`)
  help = Attempt { state: "start", command: "HELP" }
  state.count_unexplained(help)
  expect state.tally().still_unexplained() == [(help, 1)]
  expect state.tally().unlisted_count == 0
}

test "a slow load doesn't replace one that began after it" {
  var state = State(refused())
  (slow, quick) = (state.begin_load(), state.begin_load())
  state.finish_load(quick, accepted("new"))
  state.finish_load(slow, accepted("old"))
  expect state.in_play?.greeting == ["new"]
  expect state.latest.report.value == ["new"]
}
