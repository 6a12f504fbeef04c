import ./helpers { examples_of }

fn refused() -> Edition { Edition { report: Frozen.of(["refused"]) } }

fn accepted(greeting: Str) -> Edition {
  Edition {
    machine: Frozen.of(machine.merge(examples_of(["S: {greeting}"]))),
    report: Frozen.of([greeting]),
  }
}

test "a full table keeps counting the commands that it has, and owns up to the rest" {
  var state = State(refused())
  for number in 0..max_unexplained + 3 {
    _ = state.count_unexplained(Attempt { state: "start", command: "GET {number}" }, may_add: true)
  }

  repeated = Attempt { state: "start", command: "GET 7" }
  _ = state.count_unexplained(repeated, may_add: true)
  rows = state.tally().still_unexplained()
  expect rows.size == max_unexplained
  expect rows[0] == (repeated, 2)
  expect state.tally().unlisted_count == 3

  _ = state.take_tally()
  _ = state.count_unexplained(Attempt { state: "start", command: "NEW" }, may_add: true)
  expect state.tally().counts.size == 1 and state.tally().unlisted_count == 0
}

fn State.load(edit self, transcript: Str) {
  merged = machine.merge(examples_of([transcript]))
  edition = Edition { machine: Frozen.of(merged), report: Frozen.of(["accepted"]) }
  @finish_load(@begin_load(), edition)
}

test "once a page explains the commands that filled the list, a new one is listed" {
  var state = State(refused())
  for number in 0..max_unexplained {
    _ = state.count_unexplained(Attempt { state: "start", command: "GET {number}" }, may_add: true)
  }

  state.load(`C: GET {key}`)
  help = Attempt { state: "start", command: "HELP" }
  _ = state.count_unexplained(help, may_add: true)
  expect state.tally().still_unexplained() == [(help, 1)]
  expect state.tally().unlisted_count == 0
}

test "a connection that has added its quota takes no place, even one that a page has freed" {
  var state = State(refused())
  for number in 0..max_unexplained {
    expect state.count_unexplained(
      Attempt { state: "start", command: "GET {number}" },
      may_add: true,
    )
  }

  // A try that finds the list full doesn't use up any of the quota.
  help = Attempt { state: "start", command: "HELP" }
  expect not state.count_unexplained(help, may_add: true)
  expect not state.count_unexplained(help, may_add: false)
  state.load(`C: GET {key}`)
  expect not state.count_unexplained(help, may_add: false)

  tally = state.tally()
  expect tally.counts.size == max_unexplained and tally.still_unexplained() == []
  expect tally.unlisted_count == 1 and tally.over_quota_count == 2
}

type Verb = get | put | list | help

fn Verb.attempt(self) -> Attempt { Attempt { state: "start", command: @name } }

// A caller who has an older manual may try a verb that the one in play explains.
type Step = try_verb(Verb) | explain(Verb, Verb) | explain_none | refuse | clear

type Steps = List<Step> where it.size <= 16

const other_count = max_unexplained - 2

// Leaves room for two of the four verbs.
fn State.nearly_fill(edit self) {
  for number in 0..other_count {
    _ = @count_unexplained(Attempt { state: "other", command: "{number}" }, may_add: true)
  }
}

fn State.verb_counts(self) -> List<Int> {
  Verb.all.map(verb => @unexplained.get(verb.attempt()) else 0)
}

test "a try goes unlisted only if authors see a full list, and a count is only lost to make room" (
  steps: Steps,
) {
  set_time_limit(120s)
  var state = State(refused()), explained = List<Verb>()
  state.nearly_fill()
  for step in [Step.try_verb(:get), :try_verb(:put)] + steps {
    var expected = state.verb_counts(), unlisted_count = state.unlisted_count
    kept = Verb.all.filter(verb => expected[Int(verb)] > 0)
    hidden = kept.filter(verb => explained.has(verb))
    match step {
      :try_verb(verb) => {
        _ = state.count_unexplained(verb.attempt(), may_add: true)
        needs_room = kept.size == 2 and not kept.has(verb)
        if needs_room and hidden.is_empty() {
          unlisted_count += 1
        } else {
          expected[Int(verb)] += 1
        }

        // Which of the hidden ones gives up its place is left open.
        if needs_room
            and hidden.min_by(old_verb => state.verb_counts()[Int(old_verb)]) is some(gone) {
          expected[Int(gone)] = 0
        }
      }
      :explain(one, other) => {
        state.load("C: {one.name}\nC: {other.name}")
        explained = [one, other]
      }
      :explain_none => {
        state.load("C: QUIT")
        explained = []
      }
      :refuse => state.finish_load(state.begin_load(), refused())
      :clear => {
        _ = state.take_tally()
        state.nearly_fill()
        expected = [0, 0, 0, 0]
        unlisted_count = 0
      }
    }

    expect state.verb_counts() == expected and state.unlisted_count == unlisted_count
    expect state.unexplained.size() == other_count + expected.count(count => count > 0)
  }
}

test "a slow load doesn't replace one that began after it" {
  var state = State(refused())
  (slow, quick) = (state.begin_load(), state.begin_load())
  state.finish_load(quick, accepted("new"))
  state.finish_load(slow, accepted("old"))
  expect state.in_play?.greeting == ["new"]
  expect state.latest.report.value == ["new"]
}
