// The ways that a line of a page can be unreadable. report.stet has the advice for each.

pub type Mistake =
  | bad_placeholder
  | bad_sample
  | crowded_word
  | rest_not_last
  | repeated_name
  | command_too_long
  | unseen_in_command(Char)
  | unknown_line
  | bad_state_name
  | no_command_between
  | reply_after_state
  | greeting_elsewhere
  | late_state_line
  | second_state_line
  | shared_greeting
  | empty_state_name
  | repeated_state
  | closed_in_list
  | bad_star
  | unknown_exception(states: List<Text>)
  | no_state_left
  | after_closed
  | crowded_reply
  | nothing_captured
  | foreign_sample
  | empty_example
  | unclosed_block
  | disguised_fence
  | inside_block
