// The state that all connections share.
import shared_state { Queue, SharedState, Table, Visitor }
import ./limits { max_unexplained }
import ./machine { Machine }
import ./manual { Edition }

pub shared port Shared = SharedState<State>

// A command that a caller sent, and the state that the caller was in.
pub data Attempt { state: Text, command: Text }

pub type State {
  pub readonly latest: Edition,
  pub readonly in_play: Frozen<Machine>?,  // From the last edition that was accepted.
  loads_begun: Int = 0,
  latest_load: Int = 0,
  unexplained: Table<Attempt, Int> = Table(),  // How often each was tried.
  unlisted_count: Int = 0,                     // The tries that the table had no room for.
  over_quota_count: Int = 0,                   // The tries that their connections couldn't add.
  unchecked: Queue<Attempt> = Queue(),         // The rows that `in_play` may explain.
}
  claim @unexplained.size() <= max_unexplained

fn State.new(edition: Edition) -> State { State { latest: edition, in_play: edition.machine } }

fn State.visit_tables(edit self, edit visitor: Visitor) {
  @unexplained.visit(edit visitor)
  @unchecked.visit(edit visitor)
}

pub fn new(edition: Edition) -> SharedState<State> {
  shared_state.new(State(edition), State.visit_tables)
}

// ## Reloading

// Call this before reading the pages, and pass its result to `finish_load`.
pub fn State.begin_load(edit self) -> Int {
  @loads_begun += 1
  @loads_begun
}

pub fn State.finish_load(edit self, load: Int, edition: Edition) {
  // A load that was overtaken may have read older pages.
  if load < @latest_load { return }

  @latest_load = load
  @latest = edition
  if edition.machine is none { return }

  @in_play = edition.machine
  @unchecked.retain(_ => false)
  for attempt in @unexplained.keys() { @unchecked.push_back(attempt) }
}

// ## Unexplained commands

// `may_add` is whether the caller's connection may still add a command. Returns whether this try
// did.
pub fn State.count_unexplained(edit self, attempt: Attempt, may_add: Bool) -> Bool {
  // Each try is counted once: under its command, unless that's new and either the connection may
  // add no more or the table is full.
  claim @unexplained.has(attempt)
    or not may_add
    or ((old self).is_full_for(attempt) and @is_full_for(attempt))
  claim @tries(attempt) == (old self).tries(attempt) + Int(@unexplained.has(attempt))
  claim @unlisted_count == old @unlisted_count + Int(not @unexplained.has(attempt) and may_add)
  claim @over_quota_count
    == old @over_quota_count + Int(not @unexplained.has(attempt) and not may_add)
  claim @keeps_counts_of(old self, attempt)

  // No place is taken without saying so, and a connection that may add no more takes nobody's.
  claim result == (@unexplained.has(attempt) and not (old @unexplained).has(attempt))
  claim @unexplained.size() <= (old @unexplained).size() + Int(result)
  claim may_add
    or (not result
      and every other: Attempt { other == attempt or @tries(other) == (old self).tries(other) })

  is_new = not @unexplained.has(attempt)
  if is_new and not may_add {
    @over_quota_count += 1
    return false
  }

  loop {
    invariant @keeps_counts_of(old self, attempt) and identical(@in_play, old @in_play)
    invariant identical(@unexplained.get(attempt), (old @unexplained).get(attempt))
    invariant @unexplained.size() <= (old @unexplained).size()

    if not @look_for_room(attempt) { break }
  }

  if not @has_room_for(attempt) {
    @unlisted_count += 1
    return false
  }

  if is_new { @unchecked.push_back(attempt) }
  @unexplained.put(attempt, (@unexplained.get(attempt) else 0) + 1)
  is_new
}

// If the table has no room, checks one row, and drops it if a page explains it. Such a row is kept
// until then, since the page may be taken away. Returns false once there's nothing more to do.
pub fn State.look_for_room(edit self, attempt: Attempt) -> Bool {
  claim @keeps_counts_of(old self, attempt)
  claim identical(@unexplained.get(attempt), (old @unexplained).get(attempt))
  claim @unexplained.size() <= (old @unexplained).size()

  if @has_room_for(attempt) { return false }
  row = @unchecked.pop_front() else return false
  if explains(@in_play, row) { @unexplained.remove(row) }
  true
}

fn State.has_room_for(self, attempt: Attempt) -> Bool {
  @unexplained.size() < max_unexplained or @unexplained.has(attempt)
}

fn explains(machine: Frozen<Machine>?, attempt: Attempt) -> Bool {
  machine is some(played) and played.rule_for(attempt.state, attempt.command) is not none
}

spec fn State.is_full_for(self, attempt: Attempt) -> Bool {
  @unexplained.size() == max_unexplained and not @unexplained.has(attempt)
}

// No other count has changed, unless a page explains its command and `attempt` needed the room.
spec fn State.keeps_counts_of(self, before: State, attempt: Attempt) -> Bool {
  every other: Attempt {
    other == attempt
      or @tries(other) == before.tries(other)
      or (explains(before.in_play, other) and before.is_full_for(attempt))
  }
}

spec fn State.tries(self, attempt: Attempt) -> Int { @unexplained.get(attempt) else 0 }

// A copy of the counts, with the machine that was in play when it was made.
pub data Tally {
  counts: List<(Attempt, Int)>,
  unlisted_count: Int,
  over_quota_count: Int,
  machine: Frozen<Machine>?,
}

pub fn State.tally(self) -> Tally {
  counts = @unexplained.keys().map(attempt => (attempt, @unexplained.at(attempt)))
  Tally {
    counts,
    unlisted_count: @unlisted_count,
    over_quota_count: @over_quota_count,
    machine: @in_play,
  }
}

// Empties the table, and returns what it had, so that no command is dropped unseen.
pub fn State.take_tally(edit self) -> Tally {
  tally = @tally()
  @unexplained.retain((_, _) => false)
  @unchecked.retain(_ => false)
  @unlisted_count = 0
  @over_quota_count = 0
  tally
}

// Returns the commands that no page has explained since, the most tried first.
pub fn Tally.still_unexplained(self) -> List<(Attempt, Int)> {
  counts = @counts.filter(((attempt, _)) => not explains(@machine, attempt))
  counts.sorted_by(((attempt, count)) => (-count, attempt.state[..], attempt.command[..]))
}
