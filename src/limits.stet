// The server's sizes and quotas. README.md lists them too. An example's commands, words and bytes
// count once for each of its states.

// The longest line that a caller may send, in bytes, without its line ending.
pub const max_command_size = 1_024

// How many different unexplained commands are kept for the authors.
pub const max_unexplained = 10_000

// How many of those one connection may add, however long it stays open.
pub const max_added_per_connection = 1_000

// The longest name of a state or a placeholder, in bytes.
pub const max_name_size = 64

// How many placeholders one reply may have. This bounds the size of a reply once it's filled.
pub const max_reply_placeholders = 250

// How many `C:` lines a manual may have, and how many words those may have in all. A line is tried
// against every pattern of its state, so replaying a manual takes up to their product in steps.
pub const max_commands = 10_000
pub const max_command_words = 50_000

// How many different names a manual's placeholders may have. A session keeps a value for each.
pub const max_names = 250

// The total size of a manual's pages, in bytes.
pub const max_manual_size = 4 << 20
