// A race's log: what it keeps, and how a director reads it. It has every entry of a time, which
// times.stet saves. Once the race has a time, it also has each change to a start, a cutoff or a
// team's wave.
import fields
import server/backend { Tx }
import server/store
import ./access
import ./account
import ./rows { Mark, Move, Name, Point, Race, Slot, TeamMove, Timing, Wave, WaveDetails, WaveMove }
import ./shown_time
import ./state { State }

// ## Writing
//
// Call one of these just before the row is changed. It adds a line if one is due.

pub fn note_start(db: State, tx: Tx, race_id: Str, edit race: Race, starts: Moment) {
  move = due_move(db, tx, race_id, race.details.starts, starts) else return
  race.start_moves.push(move)
}

pub fn note_cutoff(db: State, tx: Tx, race_id: Str, edit point: Point, cutoff: Moment?) {
  move = due_move(db, tx, race_id, point.details.cutoff, cutoff) else return
  point.cutoff_moves.push(move)
}

// This is for a later wave, since the first one's start is the race's.
pub fn note_wave_start(edit db: State, tx: Tx, race_id: Str, wave_id: Str, details: WaveDetails) {
  key: (Text, Text) = (race_id, wave_id)
  was = db.waves.get(key)?.details.starts else return
  move = due_move(db, tx, race_id, was, details.starts) else return
  db.wave_moves.put(key, (db.wave_moves.get(key) else []) + [WaveMove { wave: details.name, move }])
}

pub fn note_team_wave(edit db: State, tx: Tx, race_id: Str, team_id: Str, name: Name, wave: Wave) {
  key: (Text, Text) = (race_id, team_id)
  old_id = db.teams.get(key)?.details.wave_id else return
  if not is_due(db, race_id, old_id, wave.id) { return }
  move = TeamMove {
    team: name,
    was: access.wave(db, race_id, old_id).details,
    wave: wave.details,
    author_id: tx.user_id,
    entered: tx.now,
  }

  db.team_moves.put(key, (db.team_moves.get(key) else []) + [move])
}

fn due_move(db: State, tx: Tx, race_id: Str, was: Moment?, time: Moment?) -> Move? {
  if not is_due(db, race_id, was, time) { return none }
  Move { was, time, author_id: tx.user_id, entered: tx.now }
}

// Until a race has a time, a change is only part of setting it up.
fn is_due<T: Equal>(db: State, race_id: Str, was: T, now: T) -> Bool {
  was != now and db.has_times(race_id)
}

// ## Reading

// All the lines that are about one thing, oldest first. Times are most of a log, so they stay in
// their table, and counting them copies nothing.
type Thread =
  | time(row: store.IterRow<(Text, Text, Text), Timing>)
  | start(moves: List<Move>)
  | cutoff(point_id: Text, point: Point)
  | wave_start(wave_id: Text, moves: List<WaveMove>)
  | team_wave(team_id: Text, moves: List<TeamMove>)

// Both `size` and `entries` go through this, so a sign-off can't miss a kind of line that's shown.
fn each_thread<E>(db: State, race_id: Str, visit: fn(Thread) fails E) {
  for row in db.times.all().under(race_id) { visit(:time(row)) }
  if db.races.get(race_id) is some(race) { visit(:start(race.start_moves)) }
  for row in db.points.all().under(race_id) { visit(:cutoff(row.key().1, row.value())) }
  for row in db.wave_moves.all().under(race_id) { visit(:wave_start(row.key().1, row.value())) }
  for row in db.team_moves.all().under(race_id) { visit(:team_wave(row.key().1, row.value())) }
}

// How many lines the log has. It only ever grows, until the race is deleted.
pub fn size(db: State, race_id: Str) -> Int {
  var total = 0
  each_thread(db, race_id, thread => {
    total += match thread {
      :time(row) => row.read(timing => timing.earlier.size + 1)
      :start(moves) => moves.size
      :cutoff(_, point) => point.cutoff_moves.size
      :wave_start(_, moves) => moves.size
      :team_wave(_, moves) => moves.size
    }
  })

  total
}

// A `move` is of a start or a cutoff. A change of wave names both, and its marks are their starts.
pub type EntryKind = time | confirmation | move | wave(was: Text, now: Text)

pub data LoggedEntry {
  key id: Text,
  title: Text,
  was: Mark?,
  mark: Mark?,
  time: Moment?,  // The mark's, for sorting by.
  correction: Text?,
  kind: EntryKind,
  author: Text,
  entered: Moment,
}

pub LoggedEntry is fields.Fields

// Newest first.
pub fn entries(db: State, race_id: Str) -> List<LoggedEntry> {
  var lines = List<LoggedEntry>()
  each_thread(db, race_id, thread => lines.append(lines_of(db, thread)))
  lines.sorted_by(line => (line.entered, line.time else line.entered)).reversed()
}

fn lines_of(db: State, thread: Thread) -> List<LoggedEntry> {
  match thread {
    :time(row) => logged_times(db, row.key(), row.value())
    :start(moves) => logged_moves(db, "start", "Race start", moves)
    :cutoff(id, point) =>
      logged_moves(db, "{id} cutoff", "Cutoff at {point.details.name}", point.cutoff_moves)
    :wave_start(id, moves) => List.filled_by(moves.size, index => {
      logged_move(db, "{id} start {index}", "Start of {moves[index].wave}", moves[index].move)
    })
    :team_wave(id, moves) =>
      List.filled_by(moves.size, index => logged_wave(db, "{id} wave {index}", moves[index]))
  }
}

fn logged_times(db: State, key: (Text, Text, Text), timing: Timing) -> List<LoggedEntry> {
  (all, slot) = (timing.earlier + [timing.latest], Slot.from_key(key))
  List.filled_by(all.size, index => {
    entry = all[index]
    LoggedEntry {
      id: "{key.1} {key.2} {index}",
      title: shown_time.title(db, key.0, slot),
      was: all.get(index - 1)?.mark,
      mark: entry.mark,
      time: entry.time(),
      correction: entry.reason(),
      kind: if entry.source is :confirmation { :confirmation } else { :time },
      author: account.name_of(db, entry.author_id),
      entered: entry.entered,
    }
  })
}

fn logged_moves(db: State, id: Str, title: Str, moves: [Move]) -> List<LoggedEntry> {
  List.filled_by(moves.size, index => logged_move(db, "{id} {index}", title, moves[index]))
}

fn logged_move(db: State, id: Str, title: Str, move: Move) -> LoggedEntry {
  LoggedEntry {
    id,
    title,
    was: rows.as_mark(move.was),
    mark: rows.as_mark(move.time),
    time: move.time,
    correction: none,
    kind: :move,
    author: account.name_of(db, move.author_id),
    entered: move.entered,
  }
}

fn logged_wave(db: State, id: Str, it: TeamMove) -> LoggedEntry {
  move = Move {
    was: it.was.starts,
    time: it.wave.starts,
    author_id: it.author_id,
    entered: it.entered,
  }

  LoggedEntry {
    ..logged_move(db, id, "Wave for {it.team}", move),
    kind: :wave(it.was.name, it.wave.name),
  }
}
