// Reads one example session from the lines of a transcript.
import ./limits { max_reply_placeholders }
import ./mistake { Mistake }
import ./pattern { Casing, Command, Pattern }
import ./template { Mark, Piece, marks_in, marks_of, plain }
import ./unseen

pub const start = "start"    // Every caller begins in this state.
pub const closed = "closed"  // The server hangs up on a caller who reaches this one.

// Stands for each of an example's states, until it's copied into them. No state can have this name.
pub const each_state = "*"

pub data Source { page: Text, line: Int }

pub Source is Ordered  // Pages are read in order of name, so this is the order of the manual.

pub Source is Shown {
  fn text(self) -> Text { "{@page}:{@line}" }
}

pub data ReplyLine { line: Int, written: Text, pieces: List<Piece> }

// What put a command in its state: a line for that state alone, a list of states, or a `*`.
pub type Placement = own | listed | starred

// A command in a state, the reply to it, and the state after that.
pub data Exchange {
  source: Source,
  state: Text,
  placement: Placement,
  written: Text,
  command: Command,
  reply: List<ReplyLine> = [],
  next: Text,
}

// Exchanges in the same situation are examples of the same thing.
pub fn Exchange.situation(self) -> (Text, Pattern) { (@state, @command.pattern) }

// Returns its state, if it's one copy of a shared command.
pub fn Exchange.shared_in(self) -> Text? {
  if @placement is :own { none } else { @state }
}

pub data Greeting { source: Source, lines: List<Text> }

// A line for several states. With a star, its `names` are those after `except`.
pub data StateLine { source: Source, has_star: Bool, names: Set<Text> }

pub data Example {
  greeting: Greeting? = none,
  state_line: StateLine? = none,
  exchanges: List<Exchange> = [],
  size: Int = 0,  // The bytes of its lines as written, with their endings but no indentation.
}

pub data Unreadable { source: Source, mistake: Mistake }

// `opening` is where the transcript's fence is, and `lines` are the ones below it.
pub fn parse(opening: Source, lines: [Str], casing: Casing = :exact) -> Example {
  // The example has the page's commands and replies, in order, and each reply to the byte.
  claim if succeeds {
    dialogue_of(result) == lines.flat_map(line => dialogue_in(line.trim_start()))
  }

  claim if succeeds { has_visible_commands(result) }

  size = lines.sum(line => line.trim_start().size + 1)
  var reader = Reader { casing, example: Example { size } }
  for index, line in lines {
    invariant dialogue_of(reader.example)
      == lines[..index].flat_map(done => dialogue_in(done.trim_start()))

    source = Source { page: opening.page, line: opening.line + 1 + index }
    reader.read_line(source, line.trim_start()) catch mistake {
      fail Unreadable { source, mistake }
    }
  }

  if reader.example.greeting is none and reader.example.exchanges.is_empty() {
    fail Unreadable { source: opening, mistake: :empty_example }
  }

  reader.example
}

pub spec fn has_visible_commands(example: Example) -> Bool {
  every exchange in example.exchanges { unseen.has_none(exchange.written) }
}

spec type Said = by_caller(List<u8>) | by_server(List<Mark>)

spec fn dialogue_in(line: [u8]) -> List<Said> {
  if line.starts_with("C:") { return [Said.by_caller(line[2..].trim())] }
  if line.starts_with("S: ") { return [Said.by_server(marks_in(line[3..]))] }
  if line.starts_with("S:") { return [Said.by_server(marks_in(line[2..]))] }
  []
}

spec fn dialogue_of(example: Example) -> List<Said> {
  (example.greeting?.lines else []).map(line => Said.by_server(plain(line)))
    + example.exchanges.flat_map(exchange => said_in(exchange))
}

spec fn said_in(exchange: Exchange) -> List<Said> {
  [Said.by_caller(exchange.written)]
    + exchange.reply.map(line => Said.by_server(marks_of(line.pieces)))
}

type Reader {
  casing: Casing,
  example: Example,
  state: Text = start,
  placement: Placement = :own,
  is_marked: Bool = false,  // Whether a line has named the state since the last command.
  captured: Set<Text> = Set(),
  reply_placeholder_count: Int = 0,
}

fn Reader.read_line(edit self, source: Source, line: Str) {
  claim if succeeds {
    dialogue_of(@example) == dialogue_of(old @example) + dialogue_in(line)
  }

  claim if has_visible_commands(old @example) { has_visible_commands(@example) }

  if line.is_empty() or line.starts_with("#") { return }
  if line.strip_prefix("C:") is some(command) { return @read_command(source, command.trim()) }
  if line.strip_prefix("S:") is some(reply) { return @read_reply(source, reply.trim_prefix(" ")) }

  name = line.trim_end().strip_prefix("[")?.strip_suffix("]") else fail Mistake.unknown_line
  is_for_several = name.has(',') or name.trim().starts_with("*")
  if is_for_several { @share_among_states(source, name) } else { @move_to(name) }
}

fn Reader.read_command(edit self, source: Source, written: Str) {
  claim if succeeds {
    dialogue_of(@example) == dialogue_of(old @example) + [Said.by_caller(written)]
  }

  if @state == closed { fail Mistake.after_closed }
  if unseen.first_in(written) is some(character) { fail Mistake.unseen_in_command(character) }

  command = pattern.parse(written, @casing)
  @captured.extend(command.names)
  @example.exchanges.push(Exchange {
    source,
    state: @state,
    placement: @placement,
    written,
    command,
    next: @state,
  })

  @is_marked = false
  @reply_placeholder_count = 0
}

fn Reader.read_reply(edit self, source: Source, written: Str) {
  claim if succeeds {
    dialogue_of(@example) == dialogue_of(old @example) + [Said.by_server(marks_in(written))]
  }

  pieces = template.parse(written)
  edit exchange = @example.exchanges.last() else return @read_greeting(source, pieces)
  if @is_marked { fail Mistake.reply_after_state }

  for placeholder in template.placeholders(pieces) {
    // An example that begins partway through a session has to be true whatever came before it.
    if placeholder.sample is not none and not @captured.has(placeholder.name) {
      fail Mistake.foreign_sample
    }

    @reply_placeholder_count += 1
    if @reply_placeholder_count > max_reply_placeholders { fail Mistake.crowded_reply }
  }

  exchange.reply.push(ReplyLine { line: source.line, written, pieces })
}

fn Reader.read_greeting(edit self, source: Source, pieces: [Piece]) {
  if @state == each_state { fail Mistake.shared_greeting }
  if @state != start { fail Mistake.greeting_elsewhere }
  text: Str = match pieces {
    [] => ""
    [:text(text)] => text
    else => fail Mistake.nothing_captured
  }

  if edit @example.greeting is some(greeting) {
    greeting.lines.push(text)
  } else {
    @example.greeting = Greeting { source, lines: [text] }
  }
}

fn Reader.move_to(edit self, name: Str) {
  claim dialogue_of(@example) == dialogue_of(old @example)

  if not template.is_name(name) { fail Mistake.bad_state_name }
  if @is_marked and @state == each_state { fail Mistake.second_state_line }
  if @is_marked and name != @state { fail Mistake.no_command_between }
  if edit @example.exchanges.last() is some(exchange) {
    exchange.next = name
  } else if @example.greeting is not none and name != start {
    fail Mistake.greeting_elsewhere
  }

  @state = name
  @placement = :own
  @is_marked = true
}

// `inside` is what stands between the brackets of a line for several states.
fn Reader.share_among_states(edit self, source: Source, inside: Str) {
  claim dialogue_of(@example) == dialogue_of(old @example)

  if not @example.exchanges.is_empty() { fail Mistake.late_state_line }
  if @example.greeting is not none { fail Mistake.shared_greeting }
  if @is_marked { fail Mistake.second_state_line }

  line = parse_state_line(source, inside)
  @state = each_state
  @placement = if line.has_star { :starred } else { :listed }
  @example.state_line = line
  @is_marked = true
}

fn parse_state_line(source: Source, inside: Str) -> StateLine {
  rest = inside.trim().strip_prefix("*")?.trim_start()
    else return StateLine { source, has_star: false, names: parse_names(inside) }
  if rest.is_empty() { return StateLine { source, has_star: true, names: Set() } }
  if rest.words().first() != "except" { fail Mistake.bad_star }
  StateLine { source, has_star: true, names: parse_names(rest.trim_prefix("except")) }
}

fn parse_names(list: Str) -> Set<Text> {
  var names = Set<Text>()
  for item in list.split(',') {
    name = item.trim()
    if name.is_empty() { fail Mistake.empty_state_name }
    if not template.is_name(name) { fail Mistake.bad_state_name }
    if name == closed { fail Mistake.closed_in_list }
    if not names.add(name) { fail Mistake.repeated_state }
  }

  names
}
