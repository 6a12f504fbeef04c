// The state that all connections share.
import shared_state { SharedState, Table, Visitor }
import ./limits { max_unexplained }
import ./manual { Edition }

pub shared port Shared = SharedState<State>

// A command that a caller sent, and the state that the caller was in.
pub data Attempt { state: Text, command: Text }

pub type State {
  pub readonly edition: Edition,
  unexplained: Table<Attempt, Int> = Table(),  // How often each was tried.
  pub readonly unlisted_count: Int = 0,        // The tries that the table had no room for.
}
  claim @unexplained.size() <= max_unexplained

fn State.visit_tables(edit self, edit visitor: Visitor) { @unexplained.visit(edit visitor) }

pub fn new(edition: Edition) -> SharedState<State> {
  shared_state.new(State { edition }, State.visit_tables)
}

pub fn State.count_unexplained(edit self, attempt: Attempt) {
  if @unexplained.size() >= max_unexplained and not @unexplained.has(attempt) {
    @unlisted_count += 1
    return
  }

  @unexplained.put(attempt, (@unexplained.get(attempt) else 0) + 1)
}

// Returns each unexplained command with its count, the most tried first.
pub fn State.list_unexplained(self) -> List<(Attempt, Int)> {
  rows = @unexplained.keys().map(attempt => (attempt, @unexplained.at(attempt)))
  rows.sorted_by(((attempt, count)) => (-count, attempt.state[..], attempt.command[..]))
}
