// The state that all connections share.
import shared_state { SharedState, Table, Visitor }
import ./limits { max_unexplained }
import ./machine { Machine }
import ./manual { Edition }

pub shared port Shared = SharedState<State>

// A command that a caller sent, and the state that the caller was in.
pub data Attempt { state: Text, command: Text }

pub type State {
  pub readonly latest: Edition,
  pub readonly in_play: Frozen<Machine>?,  // From the last edition that was accepted.
  loads_begun: Int = 0,
  latest_load: Int = 0,
  unexplained: Table<Attempt, Int> = Table(),  // How often each was tried.
  unlisted_count: Int = 0,                     // The tries that the table had no room for.
}
  claim @unexplained.size() <= max_unexplained

fn State.new(edition: Edition) -> State { State { latest: edition, in_play: edition.machine } }

fn State.visit_tables(edit self, edit visitor: Visitor) { @unexplained.visit(edit visitor) }

pub fn new(edition: Edition) -> SharedState<State> {
  shared_state.new(State(edition), State.visit_tables)
}

// ## Reloading

// Call this before reading the pages, and pass its result to `finish_load`.
pub fn State.begin_load(edit self) -> Int {
  @loads_begun += 1
  @loads_begun
}

pub fn State.finish_load(edit self, load: Int, edition: Edition) {
  // A load that was overtaken may have read older pages.
  if load < @latest_load { return }

  @latest_load = load
  @latest = edition
  if edition.machine is not none { @in_play = edition.machine }
}

// ## Unexplained commands

pub fn State.count_unexplained(edit self, attempt: Attempt) {
  // Each try is counted once: under its command, unless that's new and the table is full.
  spec is_listed = (old @unexplained).has(attempt) or (old @unexplained).size() < max_unexplained
  claim @tries(attempt) == (old self).tries(attempt) + Int(is_listed)
  claim @unlisted_count == old @unlisted_count + Int(not is_listed)
  claim every other: Attempt { other == attempt or @tries(other) == (old self).tries(other) }

  if @unexplained.size() >= max_unexplained and not @unexplained.has(attempt) {
    @unlisted_count += 1
    return
  }

  @unexplained.put(attempt, (@unexplained.get(attempt) else 0) + 1)
}

spec fn State.tries(self, attempt: Attempt) -> Int { @unexplained.get(attempt) else 0 }

// A copy of the counts, with the machine that was in play when it was made.
pub data Tally { counts: List<(Attempt, Int)>, unlisted_count: Int, machine: Frozen<Machine>? }

pub fn State.tally(self) -> Tally {
  counts = @unexplained.keys().map(attempt => (attempt, @unexplained.at(attempt)))
  Tally { counts, unlisted_count: @unlisted_count, machine: @in_play }
}

// Empties the table, and returns what it had, so that no command is dropped unseen.
pub fn State.take_tally(edit self) -> Tally {
  tally = @tally()
  @unexplained.retain((_, _) => false)
  @unlisted_count = 0
  tally
}

// Returns the commands that no page has explained since, the most tried first.
pub fn Tally.still_unexplained(self) -> List<(Attempt, Int)> {
  counts = @counts.filter(((attempt, _)) => {
    not (@machine is some(machine) and machine.rule_for(attempt.state, attempt.command) is not none)
  })

  counts.sorted_by(((attempt, count)) => (-count, attempt.state[..], attempt.command[..]))
}
