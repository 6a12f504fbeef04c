# Notes

## Open questions about the spec
None.

## Rules that must always hold
1. If my transcripts were accepted, a caller who types one of them gets exactly the replies that I
   wrote.
2. A command that's written out in full wins over one with a placeholder, whichever page comes first.
3. If two examples answer the same pattern differently in the same state, I'm told both source lines,
   and the server never quietly picks one.
4. A reply is filled with what I typed earlier: never with a blank, and never with what another caller
   typed.
5. A command that no page explains leaves my session as it was, and the authors get to see it.
6. Every state with no way out is reported, and no other state is.
7. Every block that I label `transcript` is taken as an example, or else I'm told about it or about
   the link that hides it. That's for `.md` pages, and rule 14 covers other Markdown.
8. A transcript in a comment that begins its line, even in a quote or a list, never answers a caller or
   conflicts with another.
9. One connection can never take more than 1,000 places in the unexplained list.
10. If my manual is accepted, an example for several states replays exactly as written from every one
    of them.
11. An example never answers in a state that I left out of its list or named after `except`. Once a
    line of it names a single state, the commands below are that state's own, whichever it is.
12. Writing an example once gives callers just what copying it into each of its states would.
13. With `--ignore-case`, the same example answers me whichever of the letters A to Z I type as
    capitals.
14. I'm told of every `C:` line outside blocks and comments, unless it begins `C:\`, and of every
    `.markdown` or `.mdx` page that isn't hidden.
15. No command in an accepted manual has an unseen character.

## Other rules
These are the ones that neither SPEC.md nor README.md gives.

### The manual's folder
- Files, folders and links whose names begin with `.` are ignored. The case of a name's ending doesn't
  matter.
- A link whose name ends in `.md` is read as a page. Any other link gets one warning wherever it leads,
  even nowhere.
- A `.markdown` or `.mdx` file gets its warning whatever it holds, and doesn't count toward the limits.
- A page that can't be read, isn't UTF-8 or is a link out of the manual's folder refuses the manual. So
  does a relative link that leaves the folder and comes back in.
- An empty page gets no warning, so a `RELOAD` can miss a page that's being saved in place.

### Blocks and comments
- A page's lines may end in LF, CR LF or CR.
- A block runs from its opening fence to its closing one, however they're indented, so a transcript
  that's only indented is an example. A block in a quote needs the `>` on every line.
- A transcript inside another block is only shown if the outer block is closed, and its fence is longer
  or of the other kind. Otherwise a closing fence was probably forgotten, and it's a mistake.
- A transcript's fence that's spoiled by a character that can't be seen, such as a no-break space or a
  byte order mark below the top of the page, is a mistake. Inside a closed block, it's only shown.
- Each line in a comment that would have opened a transcript, or looks as if it would, gets one warning,
  and nothing else there is reported. A `-->` ends the comment even in a reply.
- A transcript's fence that follows `<!--` on its line gets that warning anywhere outside a block. If
  there are words between the two, the fence and its label have to be the line's last word.
- A `C:` line outside any block gets its warning even if the fence above it was reported too. A `C:`
  after a list's marker gets none.
- In a block that isn't labeled `transcript` and has no `S:` line, `C:\` is taken for a Windows path,
  and gets no warning.

### The lines of a transcript
- The space after `C:` or `S:` is optional, and the rest of a reply is sent exactly as it's written.
  `C:` alone matches a blank line.
- A state or a `#` comment needs a line of its own. After a command or a reply, it's plain text.
- A line for several states has a comma or begins with `*`, so `[ ready ]` is a mistake. If such a line
  clashes with a greeting or another state line, the later of the two is cited.
- A name is an ASCII letter and then ASCII letters, digits, `-` or `_`, 64 at most. A brace before any
  other letter, as in `{émetteur}`, is a mistake. `}}` isn't an escape.
- A word has one placeholder at most, and nothing can follow `{name...}`.
- A placeholder with no sample is replayed by typing the placeholder itself. A reply can show a sample
  only for a value that its own example captured.
- An example may leave the greeting out. Callers still get it.

### Patterns and values
- A pattern leaves out its placeholders' names and samples, and the space around and between its words.
  `{name...}` keeps the spacing inside what it captures.
- Between placeholders, the one with more literal text before it wins, then the one with more after
  it, and then `{name}` over `{name...}`.
- Replies that differ only in case disagree, even with `--ignore-case`.
- A captured value lasts for the connection, even if the caller returns to `[start]`.
- `SET {value}` and a `GET` that shows it can't share a state, since a caller could skip the `SET`.

### Reports
- While an example has a mistake, only mistakes, conflicts and `skipped` warnings are reported. While
  there's a conflict, nothing is replayed.
- An example gets one mistake at most. In a command's text, an unseen character comes before any other.
- The states of an example that can't be read aren't among those that `*` means. An example with a
  mistake after `except` still names its states, but isn't counted or checked for conflicts.
- Conflicts in several states are one finding only if they're among exactly the same lines. It has an
  `in:` line if any of those is shared.
- An example is replayed from each of its states as far as the first command that goes wrong there.
- A failed replay quotes the first 1,024 bytes of a line, counted before any codes are written. If its
  two lines differ only in that one's text spells the other's `{earlier name}`, plain braces are quoted
  as `{{`.
- Each unreachable state gets its own finding, even if they all cite one shared command.
- A `bare state` warning cites the first command that leads there from another state, or nothing if
  none does. Those warnings come in order of name.
- `skipped` warnings come kind by kind: unlabeled blocks, transcripts in other blocks, transcripts in
  comments, `C:` lines, and then links and files together. Each kind is in order of name and line.
- Control characters that a report quotes from a page or a caller are replaced, even tabs. An unseen
  one in a reply gets its code instead.

### The limit on bytes
- The bytes of an example that count again for each further state are every line between its fences,
  with its state line and comments, and one byte for each line's ending. Indentation and a quote's `>`
  count only once, so an example costs the same wherever it stands.
- Pages or copies that pass this limit get a refusal of one line, with no warnings. If copies pass
  another limit too, that one is reported as usual.

### Connections
- The server starts even if the manual is refused. Until one is accepted, it tells callers so and
  hangs up.
- A caller keeps the manual that was in play when they connected.
- Every line that the server sends ends in CR LF, and callers may end theirs with LF. A last line with
  no ending is ignored.
- A caller's line that's too long or isn't UTF-8 gets a `?` reply, and isn't listed as unexplained.
- Author requests can be in either case. Any other line closes the author's connection.
- A silent caller is disconnected after 15 minutes, and a silent author after an hour.

### The unexplained list
- Authors see commands in full, so callers shouldn't practice with real passwords.
- Commands that differ only in spacing or case, as `GET a` and `GET  a` do, each take a place of their
  own, even with `--ignore-case`.
- A command that a page now explains isn't shown, but holds its place until there's a `CLEAR` or a new
  command needs it. So it comes back if that page is taken away. A caller with an older manual uses up
  one of their 1,000 by adding such a command, and it counts as listed once they have none left.
- After a connection has added its 1,000, its tries of listed commands still count. Its other tries go
  on the list's last line, even if the list is also full. That line is left out while its count is 0.
- `CLEAR` forgets that count too, and forgets the list even if its author hangs up before reading it.
