import ./helpers { exchanges_of }

test "a state is unreachable unless commands lead there from the start" {
  exchanges = exchanges_of(["C: A\n[a]\nC: B", "[typo]\nC: C\nC: D\n[beyond]\nC: E\n[a]"])
  expect unreachable(exchanges).map(first => "{first.state} {first.source}")
    == ["typo b.md:3", "beyond b.md:6"]
}

test "a dead end has no commands, or only ones that never lead to the end" {
  exchanges = exchanges_of([
    "C: QUIT\n[closed]",
    "C: A\n[silent]",
    "C: B\n[looping]\nC: AGAIN",
    "C: C\n[ping]\nC: GO\n[pong]\nC: GO\n[ping]",
    "C: D\n[fine]\nC: BACK\n[start]",
  ])
  expect dead_ends(exchanges) == ["silent", "looping", "ping", "pong"]
}

expect dead_ends([]) == ["start"]

fn uncaptured_in(transcripts: [Str]) -> List<Text> {
  uncaptured(exchanges_of(transcripts)).map(found => {
    arrival: Text = if found.arrival is some(source) { "{source}" } else { "connecting" }
    "{found.source} {found.name} by {arrival}"
  })
}

test "a reply can use a value only if every route to it captures one" {
  sign_in = "C: USER \{name}\nS: \{name}\n[named]\nC: WHO\nS: you are\nS: \{name} \{name}"
  expect uncaptured_in([sign_in]) == []
  expect uncaptured_in([sign_in, "C: ALIAS \{name}\n[middle]\nC: GO\n[named]"]) == []
  expect uncaptured_in([sign_in, "C: GUEST\n[middle]\nC: GO\n[named]"]) == ["a.md:7 name by b.md:4"]
}

test "a caller can skip a command that stays in the same state" {
  expect uncaptured_in(["C: SET \{value}\nC: GET\nS: \{value}"]) == ["a.md:4 value by connecting"]
}
