# Reviews

## 2027-01-07, at 063a3fe
**No bug was found.** Everything below was tried on the built server, over sockets.

### What was tried
- **Drawn manuals.** 12,000, half with `--ignore-case`, against a model written for this review. Conflicts
  and states with no way out agreed, and so did the replies of the 4,601 that were accepted. Another
  30,000 pages of stray fences, braces and control characters caused no panic.
- **Pages.** Comments, quotes, lists, a transcript inside another block, the same page twice, JSON,
  byte order marks, UTF-16, a page cut short, and exactly 4 MiB and one byte more.
- **Files.** The folder swapped, remade, missing at the start or behind a repointed link. Links that
  loop or lead nowhere, a pipe, 200 nested folders, and names that aren't UTF-8 or have line breaks.
- **Callers.** Lines of 1,024, 1,025 and 3 million bytes, lines that look like other protocols, text
  sent after `QUIT`, 300 callers during 20 reloads, and one caller beside a flood.
- **Authors.** 16 slow reloads at once, one overtaken by an edit, one whose author hung up, a full list
  of unexplained commands, and a restart.
- **Sizes.** 10,000 commands in one state loaded in 4 to 9 s. A reply of a million lines was played
  whole, and the server peaked at 920 MB.

### For the owner to decide
None of these is counted as a bug, since README.md or NOTES.md allows each. But each could hurt a user.
The likeliest to mislead come first.

1. **Some commented-out transcripts still answer, with no warning.** Put a transcript of `C: OLD` and
   `S: withdrawn` in a comment that opens with `> <!--` in a quote, `- <!--` in a list, or
   `<!-- note --> <!--`. The report says `accepted` with 0 warnings, and `OLD` gets `withdrawn`, though
   the published page hides it. README.md gives this exception, but rule 8 of NOTES.md says "never".
   Should such a transcript be withdrawn, or at least get a warning?
2. **Commenting one out in a list can refuse the manual, and blame another.** A list item has a
   comment whose `<!--` is on the line of a transcript's opening fence, and whose `-->` is on the line
   of its closing one. The next transcript on the page, which is sound, gets `mistake: … this
   transcript is inside a block`. Outside a list, the same page is accepted with one warning.
3. **A no-break space in a command is accepted, and callers can't match what they read.** With U+00A0
   between the words of `C: HELO me`, as pasted text may have, there are 0 warnings, and a typed
   `HELO me` gets `? no example explains that`. It also hides a conflict with a plain `C: HELO me`
   that has another reply. The same character in a fence is a mistake. Should it be one here?
4. **A restart forgets the last accepted manual.** After a refused `RELOAD`, callers still play the old
   one. Restart then, and each is told `? the manual hasn't been accepted yet` until the pages are
   mended. The unexplained list is gone too.
5. **Transcripts in other files are passed over in silence.** Conflicting examples in `b.mdx`,
   `c.markdown` and `.github/d.md` gave `accepted: 1 example, 0 warnings`. So did a block with only a
   greeting, labeled `transcipt`. Rule 7 of NOTES.md doesn't say that it's only about `.md` pages.
6. **One client can fill the unexplained list by reconnecting.** Ten connections did it in 0.1 s.
   Another caller's `HELP` was then only counted, and the authors never saw it.
7. **A mistyped password line is shown in full.** With `PASS {p}` in the manual, `pass hunter2` is listed
   for anyone on the server's machine. NOTES.md warns of that, but nothing tells the callers.
8. **`CLEAR` loses the list if its author hangs up** before reading the reply.
