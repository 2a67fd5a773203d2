// Proves that no query makes any difference to a race's public screens. Nothing calls this code.
import server/backend { Tx, User }
import server/private_rows { Private }
import ./desk
import ./history
import ./history_spec
import ./races
import ./rows { Slot, TeamQuery }
import ./splits
import ./standings
import ./state { State }
import ./time_spec
import ./times

type Outcome<T, E> = replied(T) | refused(E)

fn outcome<T, E>(reply: fn() -> T fails E) -> Outcome<T, E> {
  :replied(reply() catch refusal { return :refused(refusal) })
}

// Any query is raised, altered or removed.
pub data QueryChange { key: (Text, Text, Text), row: Private<TeamQuery>? }

fn QueryChange.apply(self, edit db: State) {
  if @row is some(row) { db.queries.put(@key, row) } else { db.queries.remove(@key) }
}

pub fn standings_ignore(
  edit db: State,
  change: QueryChange,
  race_id: Text,
  through: Int?,
) -> ProofOnly<Bool> fails nothing {
  claim result

  before = outcome(() => standings.get(db, race_id, through))
  change.apply(edit db)
  after = outcome(() => standings.get(db, race_id, through))
  proof_only(identical(before, after))
}

pub fn race_ignores(edit db: State, change: QueryChange, race_id: Text) -> ProofOnly<Bool>
    fails nothing {
  claim result

  before = outcome(() => races.get(db, race_id))
  change.apply(edit db)
  after = outcome(() => races.get(db, race_id))
  proof_only(identical(before, after))
}

pub fn splits_ignore(
  edit db: State,
  change: QueryChange,
  user: User?,
  race_id: Text,
  team_id: Text,
) -> ProofOnly<Bool> fails nothing {
  claim result

  before = outcome(() => splits.get(user, db, race_id, team_id))
  change.apply(edit db)
  after = outcome(() => splits.get(user, db, race_id, team_id))
  proof_only(identical(before, after))
}

pub fn desk_ignores(
  edit db: State,
  change: QueryChange,
  user: User?,
  race_id: Text,
  point_id: Text,
) -> ProofOnly<Bool> fails nothing {
  claim result

  before = outcome(() => desk.get(user, db, race_id, point_id))
  change.apply(edit db)
  after = outcome(() => desk.get(user, db, race_id, point_id))
  proof_only(identical(before, after))
}

// Only an answer lets a time stand that's empty or already confirmed, so that mustn't show.
pub fn history_ignores(edit db: State, tx: Tx, race_id: Text, slot: Slot) -> ProofOnly<Bool> {
  proved require time_spec.on_record(db, race_id, slot) is none
    or time_spec.timing(db, race_id, slot)?.latest.source == :confirmation
  claim if succeeds { result }

  before = history.of(db, race_id, slot)
  spec entered = history_spec.entries(db, race_id, slot)
  times.let_stand(edit db, tx, race_id, slot)
  prove history_spec.entries(db, race_id, slot)[..entered.size] == entered
  after = history.of(db, race_id, slot)
  proof_only(before == after)
}
