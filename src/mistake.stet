// The ways that a line of a page can be unreadable, each with what its author is told.

pub table Mistake    | advice: Str {
  bad_placeholder    | `write {name}, {name=sample} or {name...} with an ASCII name, or {{ for {`
  bad_sample         | `a sample is one word, or for {name...} several, with no space around it`
  crowded_word       | "a word of a command can have only one placeholder"
  rest_not_last      | `nothing can follow {name...}, which takes the rest of the line`
  repeated_name      | "a command can capture each name only once"
  command_too_long   | "this command is longer than a caller may send"
  unseen_in_command  | "this command has"
  unknown_line       | "a line of a transcript is `C: command`, `S: reply`, `[state]` or `# comment`"
  bad_state_name     | "a state's name is an ASCII letter, then up to 63 of those, digits, - or _"
  no_command_between | "the state can't change without a command"
  reply_after_state  | "a reply goes right below its command, before the next state"
  greeting_elsewhere | "a reply with no command is the greeting, which belongs in [start]"
  late_state_line    | "a line for several states goes before the example's first command"
  second_state_line  | "a line for several states has to be the only state line before the first command"
  shared_greeting    | "an example for several states can't have a greeting, so give that one of its own"
  empty_state_name   | "a state's name is missing from this list"
  repeated_state     | "this list has the same state twice"
  closed_in_list     | "the connection has ended at [closed], so leave it out of this list"
  bad_star           | "write [*] for every state, or [* except one, another] to leave some out"
  unknown_exception  | "only a state that an example names can follow except, so check the spelling of"
  no_state_left      | "except leaves this example no state, so name fewer"
  after_closed       | "the connection has ended at [closed], so no command can follow"
  crowded_reply      | "a reply can have at most 250 placeholders"
  nothing_captured   | "a greeting comes before any command, so it can't have a placeholder"
  foreign_sample     | `this example hasn't captured that value, so write {name} with no sample`
  empty_example      | "this transcript has no command and no greeting"
  unclosed_block     | "this transcript has no closing fence"
  disguised_fence    | "this fence has a character that can't be seen, such as a no-break space"
  inside_block       | "this transcript is inside a block, which needs closing or a longer fence"
}
