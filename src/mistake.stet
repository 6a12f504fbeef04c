// The ways that a line of a page can be unreadable, each with what its author is told.

pub table Mistake  | advice: Str {
  bad_placeholder  | `write a placeholder as {name}, {name=sample} or {name...}, or a brace as {{`
  bad_sample       | `a sample is one word, or for {name...} several, with no space around it`
  crowded_word     | "a word of a command can have only one placeholder"
  rest_not_last    | `nothing can follow {name...}, which takes the rest of the line`
  repeated_name    | "a command can capture each name only once"
  command_too_long | "this command is longer than a caller may send"
}
