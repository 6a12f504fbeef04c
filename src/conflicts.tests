import ./helpers { examples_of, exchanges_of }

// Returns the source lines in each conflict.
fn conflicts_in(transcripts: [Str]) -> List<Text> {
  exchanges = exchanges_of(transcripts)
  among_exchanges(exchanges).map(group => group.map(exchange => "{exchange.source}").join(" "))
}

const sign_in = "C: USER \{name=ann}\nS: hi \{name=ann}\n[named]"

test "the same pattern in the same state has to have the same effect" {
  other = each(
    "C: USER \{name}\nS: hello \{name}\n[named]",
    "C: USER \{name=ann}\nS: hi ann\n[named]",
    "C: USER \{name}\nS: hi \{name}\nS: and more\n[named]",
    "C: USER \{name}\n[named]",
    "C: USER \{name}\nS: hi \{name}\n[elsewhere]",
    "C: USER \{who}\nS: hi \{who}\n[named]",
  )
  expect conflicts_in([sign_in, other]) == ["a.md:2 b.md:2"]
}

test "examples that differ only in their placeholders' names conflict" {
  (one, other) = each(
    ("C: USER \{name}\nS: ok", "C: USER \{who}\nS: ok"),
    ("C: COPY \{from} \{to}", "C: COPY \{to} \{from}"),
    ("C: COPY \{from} \{to}\nS: \{from}", "C: COPY \{from} \{to}\nS: \{to}"),
  )
  expect conflicts_in([one, other]) == ["a.md:2 b.md:2"]
}

test "replies that differ only in their spacing, case or line breaks conflict" {
  other = each("a b ", " a b", "a  b", "A b", "a b\nS:", "a \nS: b")
  expect conflicts_in(["C: GET\nS: a b", "C: GET\nS: {other}"]) == ["a.md:2 b.md:2"]
}

test "other samples, another state or another pattern are no conflict" {
  other = each(
    "C: USER   \{name=bo}\nS: hi \{name}\n[named]",
    "[named]\nC: USER \{name}\nS: again?",
    "C: USER root\nS: no",
  )
  expect conflicts_in([sign_in, other]) == []
}

test "an example can contradict itself" {
  expect conflicts_in(["C: NEXT\nS: 1\nC: NEXT\nS: 2"]) == ["a.md:2 a.md:4"]
}

test "a conflict lists every example of its pattern" {
  expect conflicts_in(["C: A\nS: 1", "C: A\nS: 1\nC: B", "C: A\nS: 2\nC: B\n[closed]"])
    == ["a.md:2 b.md:2 c.md:2", "b.md:4 c.md:4"]
}

test "greetings that differ conflict" {
  greetings = examples_of(["S: hi", "S: hi", "S: hello"]).filter_map(example => example.greeting)
  expect among_greetings(greetings) == greetings
  expect among_greetings(greetings[..2]) == []
  expect among_greetings([]) == []
}
