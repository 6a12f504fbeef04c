import ./helpers { examples_of }

// Returns each copy's commands, between the states before and after them.
fn copies_in(transcripts: [Str]) -> List<Text> {
  examples = examples_of(transcripts)
  copies(examples, star_states(examples)).map(example => {
    example.exchanges.map(step => "{step.state} {step.written} {step.next}").join(", ")
  })
}

test "shared commands stay in their state until a line names one, and the rest go on as usual" {
  expect copies_in(["C: A\n[b]", "[b, start, a]\nC: B\nC: C\n[c]\nC: D\nC: E\n[a]"]) == [
    "start A b",
    "start B start, start C c, c D c, c E a",
    "a B a, a C c, c D c, c E a",
    "b B b, b C c, c D c, c E a",
  ]
}

test "a star means [start] and each state that's named, but never [closed]" {
  others: List<Str> = ["[e]\nC: A\n[d]\nC: A\n[closed]", "[c, b]\nC: A"]
  expect copies_in(others + ["[ * ]\nC: B\n[a]"])[3..]
    == ["start B a", "a B a", "b B a", "c B a", "d B a", "e B a"]
  expect copies_in(others + ["[* except d, start, b]\nC: B"])[3..] == ["c B c", "e B e"]
  expect copies_in(["[*]\nC: A"]) == ["start A start"]
}
