// The server's sizes and quotas. README.md lists them too.

// The longest line that a caller may send, in bytes, without its line ending.
pub const max_command_size = 1_024

// How many different unexplained commands are kept for the authors.
pub const max_unexplained = 10_000

// The longest name of a state or a placeholder, in bytes.
pub const max_name_size = 64

// How many placeholders one reply may have. This bounds the size of a reply once it's filled.
pub const max_reply_placeholders = 250
