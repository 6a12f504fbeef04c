# Reviews
Each review describes the program as it was then. Gaps 2, 3, 9 and 12 have since been mended, and so have
the quotes and lists of gap 1, and the `.mdx` and `.markdown` pages of gap 5. The owner left the rest.

## 2027-01-07, at 063a3fe
**No bug was found.** Everything below was tried on the built server, over sockets.

### What was tried
- **Drawn manuals.** 12,000, half with `--ignore-case`, against a model written for this review. Conflicts
  and states with no way out agreed, and so did the replies of the 4,601 that were accepted. Another
  30,000 pages of stray fences, braces and control characters caused no panic.
- **Pages.** Comments, quotes, lists, a transcript inside another block, the same page twice, JSON,
  byte order marks, UTF-16, a page cut short, and exactly 4 MiB and one byte more.
- **Files.** The folder swapped, remade, missing at the start or behind a repointed link. Links that
  loop or lead nowhere, a pipe, 200 nested folders, and names that aren't UTF-8 or have line breaks.
- **Callers.** Lines of 1,024, 1,025 and 3 million bytes, lines that look like other protocols, text
  sent after `QUIT`, 300 callers during 20 reloads, and one caller beside a flood.
- **Authors.** 16 slow reloads at once, one overtaken by an edit, one whose author hung up, a full list
  of unexplained commands, and a restart.
- **Sizes.** 10,000 commands in one state loaded in 4 to 9 s. A reply of a million lines was played
  whole, and the server peaked at 920 MB.

### For the owner to decide
None of these is counted as a bug, since README.md or NOTES.md allows each. But each could hurt a user.
The likeliest to mislead come first.

1. **Some commented-out transcripts still answer, with no warning.** Put a transcript of `C: OLD` and
   `S: withdrawn` in a comment that opens with `> <!--` in a quote, `- <!--` in a list, or
   `<!-- note --> <!--`. The report says `accepted` with 0 warnings, and `OLD` gets `withdrawn`, though
   the published page hides it. README.md gives this exception, but rule 8 of NOTES.md says "never".
   Should such a transcript be withdrawn, or at least get a warning?
2. **Commenting one out in a list can refuse the manual, and blame another.** A list item has a
   comment whose `<!--` is on the line of a transcript's opening fence, and whose `-->` is on the line
   of its closing one. The next transcript on the page, which is sound, gets `mistake: … this
   transcript is inside a block`. Outside a list, the same page is accepted with one warning.
3. **A no-break space in a command is accepted, and callers can't match what they read.** With U+00A0
   between the words of `C: HELO me`, as pasted text may have, there are 0 warnings, and a typed
   `HELO me` gets `? no example explains that`. It also hides a conflict with a plain `C: HELO me`
   that has another reply. The same character in a fence is a mistake. Should it be one here?
4. **A restart forgets the last accepted manual.** After a refused `RELOAD`, callers still play the old
   one. Restart then, and each is told `? the manual hasn't been accepted yet` until the pages are
   mended. The unexplained list is gone too.
5. **Transcripts in other files are passed over in silence.** Conflicting examples in `b.mdx`,
   `c.markdown` and `.github/d.md` gave `accepted: 1 example, 0 warnings`. So did a block with only a
   greeting, labeled `transcipt`. Rule 7 of NOTES.md doesn't say that it's only about `.md` pages.
6. **One client can fill the unexplained list by reconnecting.** Ten connections did it in 0.1 s.
   Another caller's `HELP` was then only counted, and the authors never saw it.
7. **A mistyped password line is shown in full.** With `PASS {p}` in the manual, `pass hunter2` is listed
   for anyone on the server's machine. NOTES.md warns of that, but nothing tells the callers.
8. **`CLEAR` loses the list if its author hangs up** before reading the reply.

## 2027-01-07, a second review, at 08e92e7
**No bug was found.** This one looked where the first didn't, again on the built server.

### What was tried
- **Whole reports.** 29,000 drawn manuals, half with `--ignore-case`, against a new model. Every conflict,
  failed replay, missing value, and unreachable, bare or dead-end state agreed, with its source and `in:`
  lines. So did the unexplained list through all those reloads, while callers on old and new manuals sent
  109,000 lines.
- **Time.** A silent caller was disconnected after 15 minutes, even in mid-line, and a silent author
  after an hour. A line typed with a ten-minute pause in it was answered.
- **Files.** Pages and folders without read permission, pages saved during 6,000 reloads, absolute
  links, odd names, 60,000 pages, and 17 spellings of `--manual`.
- **Connections.** 3,000 callers at once, a full server, lines sent a byte at a time, callers who close
  their sending side, ports in use, the server piped into itself, and SIGTERM during a slow reload.
- **Sizes.** 18 manuals that each strain one part of loading took 10 s at most. The largest replies came
  whole, 20 in a row. A full unexplained list made room as NOTES.md says.

### For the owner to decide
The eight gaps above are still open. These are new, and README.md or NOTES.md allows each, or else no
real manual would meet it. The likeliest to mislead come first.

9. **A transcript with a mistyped fence is passed over in silence.** Fence `C: PING` and `S: other` with
   two backticks or with `'''`, labeled `transcript`, while another page answers `PING` with `pong`. The
   report is `accepted: 1 example, 0 warnings`. The same goes for a page's last transcript if its fence
   follows `Example: ` or a list's `a. `, or has a backtick in a title after the label. Above a sound
   transcript, those three get that one a `mistake` instead. Markdown sees no such block either, but an
   author could expect rule 7 of NOTES.md to cover it. Should a `C:` line outside any block get a warning?
10. **Some slips in a transcript are accepted as plain text, with no warning.** `S: ok [in]` changes no
    state, so the commands below it answer in `[start]`. `C: HELP # asks for help` doesn't explain `HELP`.
    `{_id}` and `{ name }` capture nothing. `{{name}}` means `{name}}`, since `}}` isn't an escape.
11. **A comment around another comment withdraws only the part above the inner one's `-->`.** With the
    lines `<!--`, `<!-- note -->`, a transcript and `-->`, the transcript answers callers, and there are 0
    warnings. HTML does the same, but the author meant to withdraw it.
12. **A conflict can show two replies that look the same.** `S: pong` with and without a space at its end
    refuses the manual, and nothing in the report points to the space.
13. **`Subject:{s...}` doesn't match `Subject: hi there`,** though it matches `Subject:hi there`.
    README.md says only that it captures the rest of the line.
14. **A `RELOAD` while a page is being saved in place can accept the manual without that page.** An empty
    page gets no warning, so only the count of examples shows it. Saving by renaming was always safe.
15. **A link can be refused though it leads to a page of the manual.** In a folder named `real`,
    `index.md -> ../real/a.md` gives `refused: can't read real/index.md: access is denied`, which reads
    like a fault of permissions. An absolute link to the same page is accepted.
16. **A manual within the limits took 6.6 minutes to load,** where README.md gives one minute as the worst.
    It's contrived: `C: GET a` with a reply of 900,000 lines, and 9,990 examples of `C: GET {x=a}`.
17. **Each open connection keeps its whole manual in memory.** With a manual of 1 MB, 50 callers who each
    connected after a different `RELOAD` took the server from 90 MB to 630 MB.
