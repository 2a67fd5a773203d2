// How a time came to be what it is, for anyone to read.
import ./history_spec
import ./rows { Entry, Mark, Slot }
import ./state { State }

// What was done, and in which job. Nothing here can say by whom.
pub type Act = recorded | mended | taken_by_marshal | corrected | confirmed | taken_by_director

// A line that took the time away has no `mark`, and only a director gives a `reason`.
pub data HistoryLine { entered: Moment, mark: Mark?, act: Act, reason: Text? }

// Oldest first. It's empty if there would be only one line.
pub fn of(db: State, race_id: Str, slot: Slot) -> List<HistoryLine> {
  claim history_spec.is_history(db, race_id, slot, result)

  timing = db.times.get(slot.key(race_id)) else return []
  lines = lines_of(timing.earlier + [timing.latest])
  if lines.size > 1 { lines } else { [] }
}

fn lines_of(entries: [Entry]) -> List<HistoryLine> {
  claim result == history_spec.lines(entries)
  claim result.last()?.mark == entries.last()?.mark

  var lines = List<HistoryLine>()
  for index, entry in entries {
    // The lines so far are right, and the last says as much as the last entry, private or not.
    invariant lines == history_spec.lines(entries[..index])
    invariant lines.last()?.mark == entries[..index].last()?.mark
    invariant lines.last()?.mark is none
      or (lines.last()?.act == :confirmed) == (entries[..index].last()?.source == :confirmation)

    last = lines.last()
    if would_show_a_query(entry, last) { continue }
    line = HistoryLine {
      entered: entry.entered.round_down(1s),
      mark: entry.mark,
      act: act_of(entry, last?.mark),
      reason: entry.reason(),
    }

    lines.push(line)
  }

  lines
}

// No screen offers to confirm a time that's empty or already confirmed, but an answer can let one
// stand.
fn would_show_a_query(entry: Entry, last: HistoryLine?) -> Bool {
  entry.source is :confirmation
    and entry.mark == last?.mark
    and (entry.mark is none or last?.act == :confirmed)
}

fn act_of(entry: Entry, was: Mark?) -> Act {
  match entry.source {
    :marshal if entry.mark is none => :taken_by_marshal
    :marshal => if was is none { :recorded } else { :mended }
    :correction(_) => if entry.mark is none { :taken_by_director } else { :corrected }
    :confirmation => :confirmed
  }
}
