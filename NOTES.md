# Notes

## Open questions about the spec
None.

## Rules that must always hold
1. If my transcripts were accepted, a caller who types one of them gets exactly the replies that I
   wrote.
2. A command that's written out in full wins over one with a placeholder, whichever page comes first.
3. If two examples answer the same pattern differently in the same state, I'm told both source lines,
   and the server never quietly picks one.
4. A reply is filled with what I typed earlier: never with a blank, and never with what another caller
   typed.
5. A command that no page explains leaves my session as it was, and the authors get to see it.
6. Every state with no way out is reported, and no other state is.
7. Every block that I label `transcript` is taken as an example, or else I'm told about it or about
   the link that hides it. That's for `.md` pages, and rule 14 covers other Markdown.
8. A transcript in a comment that begins its line, even in a quote or a list, never answers a caller or
   conflicts with another.
9. One connection can never take more than 1,000 places in the unexplained list.
10. If my manual is accepted, an example for several states replays exactly as written from every one
    of them.
11. An example never answers in a state that I left out of its list or named after `except`. Once a
    line of it names a single state, the commands below are that state's own, whichever it is.
12. Writing an example once gives callers just what copying it into each of its states would.
13. With `--ignore-case`, the same example answers me whichever of the letters A to Z I type as
    capitals.
14. I'm told of every `C:` line outside blocks and comments, unless it begins `C:\`, and of every
    `.markdown` or `.mdx` page that isn't hidden.
15. No command in an accepted manual has an unseen character.

## Other rules
- One problem refuses the whole set. So does a value that a caller could skip giving: `SET {value}` and
  a `GET` that shows it can't share a state, until the author names the state after `SET`.
- "No way out" is a warning about reaching `[closed]`. If no example ever ends the connection, every
  state is reported.
- Commands are case-sensitive, unless the server was started with `--ignore-case`. Space around and
  between their words doesn't matter, though `{name...}` keeps the spacing inside what it captures.
  `C:` alone matches a blank line.
- With `--ignore-case`, commands that differ only in the case of A to Z are one pattern, so their
  examples conflict if they disagree. Replies that differ only in case still disagree. Examples are
  replayed that way too, so `USER root` takes the sample of `USER {name=Root}`.
- A placeholder captures text in the case that it was typed in, with or without `--ignore-case`.
- A reply is sent exactly as it's written after `S: `. Every line that the server sends ends in CR LF,
  and callers may end theirs with LF. A last line with no ending is ignored.
- Placeholder names and samples aren't part of a pattern. But two examples of a pattern conflict if
  their names differ, since they would fill different later replies.
- Between placeholders, the one with more literal text before it wins, then the one with more after
  it, and then `{name}` over `{name...}`.
- A word has one placeholder at most, which never captures empty text. Nothing can follow `{name...}`.
- A name is an ASCII letter and then ASCII letters, digits, `-` or `_`, 64 at most. A brace before any
  other letter, as in `{émetteur}`, is a mistake.
- A placeholder with no sample is replayed by typing the placeholder itself.
- A reply can show a sample only for a value that its own example captured.
- A captured value lasts for the connection, even if the caller returns to `[start]`.
- An example may leave the greeting out. Callers still get it.
- While an example has a mistake, only mistakes, conflicts and `skipped` warnings are reported, with one
  mistake for each example. While there's a conflict, nothing is replayed.
- A command's unseen character is reported before any other mistake in its text.
- A line for several states has a comma or begins with `*`. So `[ ready ]` is still a mistake.
- If such a line clashes with a greeting or another state line, the later of the two is cited.
- The states of an example that can't be read aren't among those that `*` means. An example with a
  mistake after `except` still names its states, but isn't counted or checked for conflicts.
- Conflicts in several states are one finding only if they're among exactly the same lines. It has an
  `in:` line if any of those is shared.
- An example is replayed from each of its states as far as the first command that goes wrong there.
- Each unreachable state gets its own finding, even if they all cite one shared command.
- A `bare state` warning cites the first command that leads there from another state, or nothing if
  none does. Those warnings come in order of name.
- The bytes of an example that count again for each further state are every line between its fences,
  with its state line and comments, and one byte for each line's ending. Indentation and a quote's `>`
  count only once, so an example costs the same wherever it stands.
- Copies that pass the limit on bytes get the same one-line refusal as pages that do. If they pass
  another limit too, that one is reported.
- A block runs from its opening fence to its closing one, however they're indented. One in a quote
  needs the `>` on every line. A page's lines may end in LF, CR LF or CR.
- Each line in an HTML comment that would have opened a transcript, or looks as if it would, gets one
  warning. Nothing else there is played, checked or reported. A `-->` ends the comment even in a reply.
- A transcript's fence that follows `<!--` on its line gets that warning too, anywhere outside a block.
  If there are words between the two, the fence and its label have to be the line's last word.
- A transcript that's only indented is an example, and one inside another block isn't. If the outer
  block is closed, and its fence is longer or of the other kind, the transcript gets a warning.
  Otherwise a closing fence was probably forgotten, and the set is refused.
- A transcript's fence that's spoiled by a character that can't be seen, such as a no-break space or a
  byte order mark below the top of the page, is a mistake. Inside a closed block, it's only shown.
- A `C:` line outside any block gets its warning even if the fence above it was reported, as spoiled or
  as following a `<!--` that begins no comment. A `C:` after a list's marker gets none.
- The space after `C:` or `S:` is optional. In a block that isn't labeled `transcript` and has no `S:`
  line, `C:\` is taken for a Windows path, and gets no warning.
- Files, folders and links whose names begin with `.` are ignored.
- A link whose name ends in `.md`, in either case, is read as a page. Any other link gets one warning,
  wherever it leads, even nowhere.
- A file whose name ends in `.markdown` or `.mdx`, in either case, gets one warning whatever it holds,
  and doesn't count toward the limits. Those warnings and the links' come together, in order of name.
- A page that can't be read, isn't UTF-8 or is a link out of the manual's folder refuses the set.
- The server starts even if the manual is refused. Until one is accepted, it tells callers so and
  hangs up.
- A caller keeps the manual that was in play when they connected.
- A caller's line that's too long or isn't UTF-8 gets a `?` reply, and isn't listed as unexplained.
- `GET a` and `GET  a` are listed apart as unexplained commands, each as it was typed. So are `help`
  and `HELP`, even with `--ignore-case`, and each takes a place of its own.
- A command leaves the unexplained list once a page explains it. It comes back if that page is taken
  away, unless there was a CLEAR or a new command needed its place.
- Only a command that a connection really adds uses up one of its 1,000. After those, its tries of
  listed commands still count. Its other tries go on the list's last line, even if the list is also
  full. That line is left out while its count is 0, and CLEAR forgets the count.
- A command that has left the list but could still come back holds a place. So a caller with an older
  manual uses up one of their 1,000 by adding it, and it counts as listed once they have none left.
- Authors see unexplained commands in full, so callers shouldn't practice with real passwords. Control
  characters in them are replaced.
- Control characters in the pages that a report quotes are replaced too, even tabs. An unseen one in a
  reply gets its code instead.
- A failed replay quotes the first 1,024 bytes of a line, counted before any codes are written. If its
  two lines differ only in that one's text spells the other's `{earlier name}`, plain braces are quoted
  as `{{`.
- CLEAR forgets the list even if its author hangs up before reading it.
- Author mode is for the server's own machine alone, since it shows what callers typed.
- Author requests can be in either case. Any other line closes the author's connection.
- A silent caller is disconnected after 15 minutes, and a silent author after an hour.
