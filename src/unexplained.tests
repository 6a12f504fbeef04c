// The list of commands that callers tried and no page explains.
import tasks
import server/scenarios { close, write_file }
import ./helpers { page_of }
import ./main { Caller, ask, say, sign_in_page, unexplained_in, with_server }

with scenarios

// Sends `count` different commands that no page explains, from "VERB 1" on.
fn flood(connection: Str, verb: Str, count: Size) {
  for batch in List.filled_by(count, index => "{verb} {index + 1}").chunks(500) {
    expect say(connection, batch.join("\r\n")) == unexplained_in("start").repeat(batch.size)
  }
}

fn over_quota_line(count: Int) -> Text {
  "unexplained: {count} more came from connections that had each added 1000"
}

test "a command leaves the report once a page explains it" {
  with_server([("a.md", sign_in_page)], () => {
    for line in ["HELP", "NOOP"] { _ = say("ann", line) }
    write_file("manual/b.md", page_of("C: HELP\nS: no"))
    expect ask("RELOAD") == """
      accepted: 2 examples, 0 warnings
      unexplained: tried 1 time in [start]: NOOP
      """
  })
}

test "authors see the commands that no page explains, the most tried first" {
  with_server([("a.md", sign_in_page)], () => {
    expect ask("UNEXPLAINED") == ""
    for line in ["HELP", "NOOP", " NOOP "] { expect say("ann", line) == unexplained_in("start") }
    expect ask("unexplained") == """
      unexplained: tried 2 times in [start]: NOOP
      unexplained: tried 1 time in [start]: HELP
      """
  })
}

test "a runaway client doesn't hide another caller's commands, and CLEAR doesn't start it afresh" {
  set_time_limit(120s)
  with_server([("a.md", sign_in_page)], () => {
    flood("ann", "RETR", 10_000)
    expect say("ann", "RETR 1") == unexplained_in("start")
    for _ in 0..2 { _ = say("bo", "HELP") }

    twice =
      ["HELP", "RETR 1", "RETR 5000"].map(line => "unexplained: tried 2 times in [start]: {line}")
    once = List.filled_by(999, index => "unexplained: tried 1 time in [start]: RETR {index + 2}")
    rest = once.sorted() + [over_quota_line(9_000)]
    expect ask("UNEXPLAINED") == (twice[..2] + rest).join("\n")

    for caller in ["bo", "ann"] { _ = say(caller, "RETR 5000") }
    expect ask("CLEAR") == (twice + rest).join("\n")
    expect say("ann", "RETR 1") == unexplained_in("start")
    expect ask("UNEXPLAINED") == over_quota_line(1)
  })
}

test "a command that two callers add at once uses up the quota of only one" {
  set_time_limit(120s)
  with_server([("a.md", sign_in_page)], () => {
    for name in ["ann", "bo"] { flood(name, name, 999) }
    _ = simulate(only: [], () => tasks.map(["ann", "bo"], name => say(name, "HELP")))
    for name in ["ann", "bo"] { _ = say(name, "last of {name}") }

    listed = ask("UNEXPLAINED")
    expect listed.starts_with("unexplained: tried 2 times in [start]: HELP\n")
    expect listed.count("last of") == 1 and listed.lines().size == 2_001
    expect listed.ends_with(over_quota_line(1))
  })
}

type Word = get | put | list | help | noop
type Event = try_words(Caller, Word, Word) | reconnect(Caller) | clear
type Events = List<Event> where it.size <= 12

// Ann begins two short of her 1,000, and all the callers have the same address.
test "a connection's tries are listed until it has added 1,000 commands, and are all counted" (
  events: Events,
) {
  set_time_limit(120s)
  with_server([("a.md", sign_in_page)], () => {
    flood("ann", "RETR", 998)
    _ = ask("CLEAR")
    var added = [998, 0, 0], tries = Map<Word, Int>(), over_count = 0
    for event in events + [:try_words(:ann, :get, :put), :try_words(:ann, :list, :help), :clear] {
      match event {
        :try_words(caller, first, second) => for word in [first, second] {
          expect say(caller.name, word.name) == unexplained_in("start")
          if not tries.has(word) and added[Int(caller)] == 1_000 {
            over_count += 1
          } else {
            added[Int(caller)] += Int(not tries.has(word))
            tries.increment(word)
          }
        }
        :reconnect(caller) => {
          _ = say(caller.name, "USER {caller.name}\r\nQUIT")
          close(caller.name)
          added[Int(caller)] = 0
        }
        :clear => {
          var lines = tries.keys().sorted_by(word => (-tries[word], word.name)).map(word => {
            "unexplained: tried {tries[word].with_noun("time", "times")} in [start]: {word.name}"
          })

          if over_count > 0 { lines.push(over_quota_line(over_count)) }
          expect ask("CLEAR") == lines.join("\n")
          tries.clear()
          over_count = 0
        }
      }
    }
  })
}

test "callers who try a command at once are all counted" {
  with_server([("a.md", sign_in_page)], () => {
    _ = simulate(only: [], () => tasks.map_index(3, i => say("caller-{i}", "HELP")))
    expect ask("UNEXPLAINED") == "unexplained: tried 3 times in [start]: HELP"
  })
}

test "a command that's tried during a CLEAR is listed exactly once" {
  with_server([("a.md", sign_in_page)], () => {
    (_, cleared) = simulate(only: [], () => tasks.all(() => say("ann", "HELP"), () => ask("CLEAR")))
    expect cleared + ask("CLEAR") == "unexplained: tried 1 time in [start]: HELP"
    expect ask("UNEXPLAINED") == ""
  })
}

test "a caller can't send control characters to an author's terminal" {
  with_server([("a.md", sign_in_page)], () => {
    _ = say("ann", "A\u{1b}[2J\r.\u{9b}\u{202e}B")
    expect not ask("UNEXPLAINED").chars.any(c => c.is_unsafe_to_print())
  })
}
