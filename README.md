# Transcripts That Answer Back
This is a practice server for a line protocol that exists only in its manual. Authors write example
sessions, called transcripts, in the manual's Markdown pages. The server merges them into one state
machine, and plays it for anyone who calls over TCP. It also tells the authors which examples contradict
one another, which states have no way out, and which commands callers tried that no page explains.

## Try it
Build the server, and make a folder for the manual:

    stet build
    mkdir tmp/manual

**Write a page.** Save this as tmp/manual/hello.md. The caller sends each `C:` line, and the server sends
each `S:` line. A name in brackets is a state, and a name in braces stands for what the caller types.

    ```transcript
    S: 220 Pigeon Post is ready
    C: HELLO {name=ann}
    S: 250 Good day, {name}
    [signed-in]
    C: QUIT
    S: 221 Goodbye, {name}
    [closed]
    ```

**Play it.** Start the server, and leave it running:

    tmp/main --manual tmp/manual --listen 127.0.0.1:7000 --author-port 7001

In another terminal, connect to port 7000 with a line client, as in `nc 127.0.0.1 7000`. Here `>` marks
what you type:

    220 Pigeon Post is ready
    > HELLO Maya
    250 Good day, Maya
    > HELP
    ? no example explains that in [signed-in]
    > QUIT
    221 Goodbye, Maya

**Add a page that conflicts.** Save this as tmp/manual/leaving.md. It gives its own reply to `QUIT`, and
adds a `NAP` that never ends.

    ```transcript
    [signed-in]
    C: QUIT
    S: 221 See you
    [closed]
    ```

    ```transcript
    [signed-in]
    C: NAP
    [asleep]
    ```

**Read the report.** Connect to the author port, 7001, and ask the server to read the pages again:

    > RELOAD
    refused: 1 problem, 1 warning
    callers still get the last manual that was accepted
    conflict: these examples of one command in [signed-in] disagree
      hello.md:6: C: QUIT
          S: 221 Goodbye, {name}
          [closed]
      leaving.md:3: C: QUIT
          S: 221 See you
          [closed]
    no way out: leaving.md:10: no commands lead from [asleep] to [closed]
    unexplained: tried 1 time in [signed-in]: HELP
    .

The report cites both sides of the conflict, the state that can't be left, and the `HELP` that you tried.
Make the two replies the same and send `RELOAD` again, and the manual is accepted. The folder example/
has a larger manual to try.

## Author mode
Only the server's own machine can reach the author port. Each request is one word, and each reply ends
with a line that's just `.`.

| Request | What it does |
|-|-|
| `REPORT` | Says whether the manual was accepted, and lists every finding |
| `RELOAD` | Reads the pages again, and reports. If they're refused, the last accepted manual stays in play |
| `UNEXPLAINED` | Lists just the unexplained commands, the most tried first |
| `CLEAR` | Lists those one last time, and forgets them |
| `QUIT` | Closes the connection |

Any one of these problems refuses the whole manual:

| Problem | What it means |
|-|-|
| `conflict` | Examples of one pattern in one state differ in their reply, next state or placeholder names. Or greetings differ |
| `doesn't replay` | Typing an example gets another result, as when a literal elsewhere takes its sample |
| `missing value` | A caller can reach a reply without having given a value that it uses |
| `unreachable` | An example is in a state that no caller can reach |
| `mistake` | A line can't be read, or `except` has an unknown state or leaves none |
| `empty` | There are no examples |
| `too large` | The manual is over one of the [limits](#limits) |

These findings don't refuse it:

| Finding | What it means |
|-|-|
| `no way out` | No commands lead from a state to `[closed]` |
| `bare state` | A state other than `[start]` has commands, but all are there by `*`, so its name may be misspelled |
| `skipped` | Something may have been meant as an example, but [isn't played](#whats-skipped) |
| `unexplained` | A caller tried this in that state, and still no example explains it |

A `conflict`, `doesn't replay` or `missing value` is reported once, however many states have it. If it's
about a command that's [shared by several states](#one-example-for-several-states), it's worded for the
first of them, and ends with a line that lists them all, such as `in: [start], [mail], [ready]`. In a
failed replay, `{earlier name}` stands for a value that was captured before the example began.

## Writing examples
The manual is the `.md` files in and below a folder. Each block labeled `transcript` is an example, even
if it's in a quote or a list.

| Write | To mean |
|-|-|
| `C: text` | A line that the caller sends |
| `S: text` | A line of the reply, which may have any number. Before the first `C:`, it's the greeting |
| `[state]` | The caller is now in this state, until another is named. Callers begin in `[start]`, and the server hangs up at `[closed]`. An example may begin in any other state too |
| `[ready, mail]`, `[*]`, `[* except data, auth]` | The example holds in each of these states. This goes before its first command |
| `{name}` | In a command, captures a word, or part of one as in `<{name}>`. In a reply, the latest value captured by that name |
| `{name...}` | Captures the rest of the line, starting in that word |
| `{name=ann}`, `{name...=hi there}` | The same, with the sample value that this example uses |
| `{{` | A plain `{`. One that isn't followed by a letter or a brace is plain already |
| `# text` | A comment |

A placeholder's text can't begin with a space. So `Subject:{s...}` matches `Subject:hi there`, but not
`Subject: hi there`. To match that, write `Subject: {s...}`.

**A literal wins over a placeholder.** If several patterns match a line, the first word where they
differ decides. So `HELLO pigeon` beats `HELLO {name}`, and `TO <{name}>` beats `TO {name}`.

### One example for several states
Begin the example with a list of states, or with `*`. That means `[start]` and every state that any
example names, other than after `except`, but never `[closed]`:

    ```transcript
    [* except data]
    C: NOOP
    S: 250 OK
    C: QUIT
    S: 221 Bye
    [closed]
    ```

It holds as if it were copied into each of those states. Its commands leave the caller where they were,
until a line names a single state, and from there it goes on as usual. The commands before that line are
*shared*. They rank neither above nor below a state's own, so to make an exception, write `except`. Such
an example can't have a greeting, or another state line before its first command.

### Ignoring case
Commands are case-sensitive unless you start the server with `--ignore-case`. A caller's letters then
match an example's whether either is a capital or not, in every word and beside a placeholder, so
`mail from:<Bo>` matches `MAIL FROM:<{from}>` and captures `Bo`. That's only for A to Z, so `É` and `é`
still differ. The option lasts through every `RELOAD`. The names of states and placeholders stay
case-sensitive, replies and reports keep the pages' text, and unexplained commands are listed as they
were typed.

The manual is checked the same way, so one that's accepted without the option can be refused with it.
Examples of `QUIT` and `quit` then have to agree, and `USER root` takes the sample of `USER {name=Root}`.

## Less common cases
### What's skipped
Each of these gets a `skipped` warning, and isn't played or checked.

| The warning says | Why |
|-|-|
| this block has a C: line, but isn't labeled transcript | The label may be missing or misspelled |
| this transcript is only the text of another block | It's shown inside a block with a longer or different fence |
| this transcript is inside an HTML comment | It has been withdrawn |
| this C: line isn't in any block | The fence above it may be mistyped |
| this is a link, and isn't followed | It's a symbolic link whose name doesn't end in `.md` |
| only pages that end in .md are read | The file's name ends in `.markdown` or `.mdx` |

### Comments
To withdraw an example, put it in an HTML comment. A comment begins at a line outside any block that
starts with `<!--`, after any indentation, quotes' `>` and lists' markers. The example's fence may follow
on the same line. The comment runs through the first line that has `-->`, even beyond its quote or item,
or else to the end of the page.

Comments don't nest. If you put one around another, both end at the inner one's `-->`, and an example
below that is played with no warning. A comment that begins after other text, even after another
comment, isn't recognized, so it doesn't withdraw the examples that begin below it.

### Mistyped fences
If a fence is mistyped, no block begins there, and nothing is played. So outside blocks and comments,
each line that begins with `C:`, after any indentation and quotes' `>`, gets a warning, unless it begins
with `C:\`. A transcript with no command, such as a greeting alone, can still go unnoticed.

### Characters that can't be seen
A command can't have an *unseen* character, even in a sample. Those are Unicode's white space outside
ASCII, such as a no-break space, and U+200B and U+FEFF. The `mistake` gives the code of the line's first.
Replies, `#` lines and callers' lines may have them.

Where a `conflict` or `doesn't replay` quotes a reply or a greeting, each unseen character and each space
at the end of the line is written as its code, as in `S: bye<U+0020>`. Callers still get it as written.

## Limits
A manual may have 4 MiB of pages, 10,000 commands with 50,000 words in all, 250 placeholder names,
and 250 placeholders in a reply. All of an example's lines count toward the bytes, commands and words
once for each of its states. A caller's line may have 1,024 bytes.

A manual with 10,000 commands in a single state takes about five seconds to load. One that's within the
limits can take far longer. The slowest that has been contrived took 6.6 minutes, with 9,990 examples
that each got a reply of 900,000 lines. Others took about 1 GB of memory, and an older manual stays in
memory for as long as a caller is playing it.

Up to 10,000 different unexplained commands are listed, and others are only counted. One connection may
add 1,000 of them, and `CLEAR` doesn't renew that. Nothing goes by address, since a classroom may share
one, so ten such connections can still fill the list. Nothing is saved, so a restart forgets the list,
and the last accepted manual too.

NOTES.md has the finer rules, and those that must always hold.

## What's proved, checked and tested
A rule that's proved holds for every input, while one that's tested has been tried on many.
`stet prove` checks the proofs, and `stet test --scripts` runs the tests.

### Proved
These rules stop short of reading pages, talking to callers and printing reports. Those jobs are listed
under "Only tested", below.
- **No transcript is dropped from a page.** A page gives as many examples, mistakes and skipped
  transcripts as it has lines that open one. Which of the three each becomes is only tested, as are
  skipping those in comments and the extra warning for a fence that follows `<!--` on its line.
- **An example says what its block says.** It has the block's commands and replies in order, and each
  reply to the byte, apart from its placeholders and `{{`.
- **No example's command has an unseen character.** That the mistake names the first, and that no other
  character is refused, is only tested.
- **An example for several states is the same as a copy in each.** It holds in the states that it lists,
  or that `*` means less those after `except`. Its shared commands answer in no other state. The rules
  below count each copy as an example.
- **Conflicts are caught.** If two examples of a pattern in a state differ in their reply, next state
  or placeholder names, the manual is refused. One finding has both of them, unless the manual is too
  large. Differing greetings refuse it too.
- **The right example answers.** A line is answered exactly when an example in the caller's state
  matches it. If several do, the most literal wins, whichever page comes first. So a command that's
  written out in full always gets its own reply.
- **Capitals never decide, with `--ignore-case`.** Two lines that differ only in the case of A to Z are
  answered by the same example, or neither is. Without the option, a line is matched as it was typed.
  That an example's own capitals are ignored too is only tested.
- **A reply is filled with what was typed.** A command captures the text in each placeholder's place,
  which is never empty and keeps its case, and changes no other value. The reply and the next state
  are the winning example's. In an accepted manual, no caller can reach a reply without having given
  the values that it uses.
- **An unexplained command changes nothing, and is counted.** The caller keeps their state and values.
  The command is counted under its state and text. If it's new, and its connection has added 1,000 or
  the list is full, it's counted under the first of those reasons instead. It can only push another
  command off the list if the list is full and a page now explains that one.
- **One connection adds at most 1,000 commands** to the list, and isn't held back until it has really
  added that many.
- **States with no way out are found.** They're exactly those from which no examples lead to `[closed]`,
  counting examples that don't replay. They aren't looked for if the manual is empty, is too large or
  has a mistake.

It isn't proved that the server never crashes, or that a good manual is accepted.

### Checked on every load
**Each example replays as written.** It's played from each of its states by the code that answers
callers, and the manual is refused unless every reply and state is as written. It's proved that no
manual is accepted without passing this check. That the check plays every command, and notices every
difference, is only tested.

### Only tested
- **Reading pages is only tested.** That means finding the pages, links and other Markdown files, telling
  where blocks and comments begin and end, reading states and samples, turning a command into a pattern,
  and deciding which commands are shared. It includes passing `--ignore-case` and the states of `*` to
  the proved code.
- **Talking to callers is only tested.** That means reading their lines, sending the greeting and
  replies, hanging up, keeping a separate session for each, and giving them the last accepted manual.
- **Reports are only tested.** Tests check that each finding reaches the author, with the right source
  lines and states. They also cover finding mislabeled blocks, `C:` lines outside blocks, unreachable
  and bare states, and mistakes after `except`.
- **Keeping the unexplained list is only tested.** That means showing it, clearing it, keeping it through
  a `RELOAD`, and making room in it once a page explains a command.
- **The limits on a manual and on a caller's line are only tested.**

On 24,000 small random manuals, the verdict, every reply and every captured value are compared with a
model that tries every session a caller could have with 19 chosen lines. The manuals have greetings,
replies of several lines, two names and every kind of placeholder, or else examples for several states,
which the model writes out in each. On 6,000 more, each finding and its `in:` line are compared with the
findings for the same manual written out. Another 6,000 are compared with the model while case is
ignored, with their commands and the callers' lines in four spellings.
