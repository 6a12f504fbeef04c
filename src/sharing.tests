import ./helpers { examples_of }

// Returns each copy's commands, between the states before and after them.
fn copies_of(transcripts: [Str]) -> List<Text> {
  copies(examples_of(transcripts)).map(example => {
    example.exchanges.map(step => "{step.state} {step.written} {step.next}").join(", ")
  })
}

test "shared commands stay in their state until a line names one, and the rest go on as usual" {
  expect copies_of(["C: A\n[b]", "[b, start, a]\nC: B\nC: C\n[c]\nC: D\nC: E\n[a]"]) == [
    "start A b",
    "start B start, start C c, c D c, c E a",
    "a B a, a C c, c D c, c E a",
    "b B b, b C c, c D c, c E a",
  ]
}
