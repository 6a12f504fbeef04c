# Transcripts That Answer Back
A TCP practice server for a line protocol that exists only in its manual. It merges the manual's
example transcripts into one state machine and plays it for callers. In author mode it reports
examples that conflict, states with no way out, and commands that callers tried but no page explains.

    stet build
    tmp/main --manual example --listen 127.0.0.1:7000 --author-port 7001

Connect to port 7000 with a line client, such as nc or telnet. Here `>` marks what you type:

    220 Pigeon Post is ready
    > HELLO Maya
    250 Good day, Maya
    > HELP
    ? no example explains that in [signed-in]
    > QUIT
    221 Goodbye, Maya

**To let callers type commands in either case,** add `--ignore-case`. A caller's letters then match an
example's whether either is a capital or not, in every word and beside a placeholder, so `mail from:<Bo>`
matches `MAIL FROM:<{from}>` and captures `Bo`. That's only for A to Z, so `É` and `é` still differ.
The option lasts through every `RELOAD`. The names of states and placeholders stay case-sensitive,
replies and reports keep the pages' text, and unexplained commands are listed as they were typed.

The manual is checked the same way, so one that's accepted without the option can be refused with it.
Examples of `QUIT` and `quit` then have to agree, and `USER root` takes the sample of `USER {name=Root}`.

## Writing examples
The manual is the `.md` files in and below a folder. Each block labeled `transcript` is an example,
even if it's in a quote or a list:

    ```transcript
    S: 220 Pigeon Post is ready
    C: HELLO {name=ann}
    S: 250 Good day, {name=ann}
    [signed-in]
    C: QUIT
    S: 221 Goodbye, {name}
    [closed]
    ```

| Write | To mean |
|-|-|
| `C: text` | A line that the caller sends |
| `S: text` | A line of the reply, which may have any number. Before the first `C:`, it's the greeting |
| `[state]` | The caller is now in this state, until another is named. Callers begin in `[start]`, and the server hangs up at `[closed]`. An example may begin in any other state too |
| `[ready, mail]`, `[*]`, `[* except data, auth]` | The example holds in each of these states. This goes before its first command |
| `{name}` | In a command, captures a word, or part of one as in `<{name}>`. In a reply, the latest value captured by that name |
| `{name...}` | Captures the rest of the line |
| `{name=ann}`, `{name...=hi there}` | The same, with the sample value that this example uses |
| `{{` | A plain `{`. One that isn't followed by a letter or a brace is plain already |
| `# text` | A comment |

**To write one example for several states,** begin it with a list of them, or with `*`. That means
`[start]` and every state that any example names, other than after `except`, but never `[closed]`:

    ```transcript
    [* except data]
    C: NOOP
    S: 250 OK
    C: QUIT
    S: 221 Bye
    [closed]
    ```

It holds as if it were copied into each of those states. Its commands leave the caller where they were,
until a line names a single state, and from there it goes on as usual. The commands before that line are
*shared*. They rank neither above nor below a state's own, so to make an exception, write `except`. Such
an example can't have a greeting, or another state line before its first command.

**To withdraw an example,** put it in an HTML comment. It then gets a warning, and isn't played or
checked. A comment begins at a line outside any block that starts with `<!--`, after any indentation,
quotes' `>` and lists' markers. It runs through the first line that has `-->`, even beyond its quote or
item, or else to the end of the page. The example's fence may follow the `<!--` on the same line. A
comment that begins after other text, even after another comment, isn't recognized, so it doesn't
withdraw the examples that begin below it.

**If a fence is mistyped,** no block begins there, and nothing is played. So outside blocks and comments,
each line that begins with `C:`, after any indentation and quotes' `>`, gets a warning, unless it begins
with `C:\`. A transcript with no command, such as a greeting alone, can still go unnoticed.

**A command can't have an *unseen* character,** even in a sample. Those are Unicode's white space outside
ASCII, such as a no-break space, and U+200B and U+FEFF. The `mistake` gives the code of the line's first.
Replies, `#` lines and callers' lines may have them.

**A literal wins over a placeholder.** If several patterns match a line, the first word where they
differ decides. So `HELLO pigeon` beats `HELLO {name}`, and `TO <{name}>` beats `TO {name}`.

## Author mode
Connect to the author port, which only the server's own machine can reach, and send one word. Each
reply ends with a line that's just `.`.

| Request | What it does |
|-|-|
| `REPORT` | Says whether the manual was accepted, and lists every finding |
| `RELOAD` | Reads the pages again, and reports. If they're refused, the last accepted manual stays in play |
| `UNEXPLAINED` | Lists just the unexplained commands, the most tried first |
| `CLEAR` | Lists those one last time, and forgets them |
| `QUIT` | Closes the connection |

Say that a new page, leaving.md, gives its own reply to `QUIT`, and adds a `NAP` that never ends:

    > RELOAD
    refused: 1 problem, 2 warnings
    callers still get the last manual that was accepted
    conflict: these examples of one command in [signed-in] disagree
      leaving.md:3: C: QUIT
          S: 221 See you
          [closed]
      signing-in.md:9: C: QUIT
          S: 221 Goodbye, {name=ann}
          [closed]
    no way out: leaving.md:10: no commands lead from [asleep] to [closed]
    bare state: leaving.md:10: only * examples have commands in [asleep]
    unexplained: tried 1 time in [signed-in]: HELP
    .

| Finding | What it means | Refuses the manual |
|-|-|-|
| `conflict` | Examples of one pattern in one state differ in their reply, next state or placeholder names. Or greetings differ | Yes |
| `doesn't replay` | Typing an example gets another result, as when a literal elsewhere takes its sample | Yes |
| `missing value` | A caller can reach a reply without having given a value that it uses | Yes |
| `unreachable` | An example is in a state that no caller can reach | Yes |
| `mistake`, `empty`, `too large` | A line can't be read, `except` has an unknown state or leaves none, there are no examples, or a limit is passed | Yes |
| `no way out` | No commands lead from a state to `[closed]` | No |
| `bare state` | A state other than `[start]` has commands, but all are there by `*`, so its name may be misspelled | No |
| `skipped` | A block has a `C:` line, but isn't labeled `transcript`. Or a transcript is shown inside a block with a longer or different fence, or is inside an HTML comment. Or a `C:` line isn't in any block. Or a link's name doesn't end in `.md`, so it isn't followed. Or a file's name ends in `.markdown` or `.mdx`, so it isn't read | No |
| `unexplained` | A caller tried this in that state, and still no example explains it | No |

Where a `conflict` or `doesn't replay` quotes a reply or a greeting, each unseen character and each space
at the end of the line is written as its code, as in `S: bye<U+0020>`. Callers still get it as written.
In a failed replay, `{earlier name}` stands for a value that was captured before the example began.

A `conflict`, `doesn't replay` or `missing value` is reported once, however many states have it. If it's
about a shared command, it's worded for the first of them, and ends with a line that lists them all:

      in: [start], [mail], [ready]

## Limits
A manual may have 4 MiB of pages, 10,000 commands with 50,000 words in all, 250 placeholder names,
and 250 placeholders in a reply. All of an example's lines count toward the bytes, commands and words
once for each of its states. A manual with 10,000 commands in a single state takes about five seconds
to load. The worst that were contrived took a minute, or about 1 GB of memory. A caller's line may have
1,024 bytes.

Up to 10,000 different unexplained commands are listed, and others are only counted. One connection may
add 1,000 of them, and `CLEAR` doesn't renew that. Nothing goes by address, since a classroom may share
one, so ten such connections can still fill the list. Nothing is saved, so a restart forgets it.

## What's proved, checked and tested
**Proved.** These rules stop short of reading pages, talking to callers and printing reports. Those jobs
are listed under "Only tested", below.
- **No transcript is dropped from a page.** A page gives as many examples, mistakes and skipped
  transcripts as it has lines that open one. Which of the three each becomes is only tested, as is
  skipping those in comments.
- **An example says what its block says.** It has the block's commands and replies in order, and each
  reply to the byte, apart from its placeholders and `{{`.
- **No example's command has an unseen character.** That the mistake names the first, and that no other
  character is refused, is only tested.
- **An example for several states is the same as a copy in each.** It holds in the states that it lists,
  or that `*` means less those after `except`. Its shared commands answer in no other state. The rules
  below count each copy as an example.
- **Conflicts are caught.** If two examples of a pattern in a state differ in their reply, next state
  or placeholder names, the manual is refused. One finding has both of them, unless the manual is too
  large. Differing greetings refuse it too.
- **The right example answers.** A line is answered exactly when an example in the caller's state
  matches it. If several do, the most literal wins, whichever page comes first. So a command that's
  written out in full always gets its own reply.
- **Capitals never decide, with `--ignore-case`.** Two lines that differ only in the case of A to Z are
  answered by the same example, or neither is. Without the option, a line is matched as it was typed.
  That an example's own capitals are ignored too is only tested.
- **A reply is filled with what was typed.** A command captures the text in each placeholder's place,
  which is never empty and keeps its case, and changes no other value. The reply and the next state
  are the winning example's. In an accepted manual, no caller can reach a reply without having given
  the values that it uses.
- **An unexplained command changes nothing, and is counted.** The caller keeps their state and values.
  The command is counted under its state and text. If it's new, and its connection has added 1,000 or
  the list is full, it's counted under the first of those reasons instead. It can only push another
  command off the list if the list is full and a page now explains that one.
- **One connection adds at most 1,000 commands** to the list, and isn't held back until it has really
  added that many.
- **States with no way out are found.** They're exactly those from which no examples lead to `[closed]`,
  counting examples that don't replay. They aren't looked for if the manual is empty, is too large or
  has a mistake.

It isn't proved that the server never crashes, or that a good manual is accepted.

**Checked on every load: each example replays as written.** It's played from each of its states by the
code that answers callers, and the manual is refused unless every reply and state is as written. It's
proved that no manual is accepted without passing this check. That the check plays every command, and
notices every difference, is only tested.

**Only tested,** besides the above:
- **Reading pages:** finding the pages, links and other Markdown files, where blocks and comments begin
  and end, reading states and samples, turning a command into a pattern, and which commands are shared.
  Also passing `--ignore-case` and the states of `*` to the proved code.
- **Talking to callers:** reading their lines, sending the greeting and replies, hanging up, keeping a
  separate session for each, and giving them the last accepted manual.
- **Reports:** that each finding reaches the author, with the right source lines and states. Also
  finding mislabeled blocks, `C:` lines outside blocks, unreachable and bare states, and mistakes after
  `except`.
- **The unexplained list:** showing it, clearing it, keeping it through a `RELOAD`, and making room in it
  once a page explains a command.
- **The limits** on a manual and on a caller's line.

On 24,000 small random manuals, the verdict, every reply and every captured value are compared with a
model that tries every session a caller could have with 19 chosen lines. The manuals have greetings,
replies of several lines, two names and every kind of placeholder, or else examples for several states,
which the model writes out in each. On 6,000 more, each finding and its `in:` line are compared with the
findings for the same manual written out. Another 6,000 are compared with the model while case is
ignored, with their commands and the callers' lines in four spellings.
