// What the claims on a time's history mean. This shares no code with history.stet.
import ./history { HistoryLine }
import ./rows { Entry, Slot }
import ./state { State }
import ./time_spec

// These are the lines for that slot's entries, or none if there would be just one. The last agrees
// with what's on record.
pub spec fn is_history(db: State, race_id: Str, slot: Slot, shown: [HistoryLine]) -> Bool {
  all = lines(entries(db, race_id, slot))
  shown == (if all.size > 1 { all } else { [] })
    and (shown.is_empty() or shown.last()?.mark == time_spec.on_record(db, race_id, slot))
}

// Oldest first, which `rules.history_is_kept` sees to.
pub spec fn entries(db: State, race_id: Str, slot: Slot) -> [Entry] {
  saved = time_spec.timing(db, race_id, slot) else return []
  saved.earlier + [saved.latest]
}

// Each entry adds its line after those of the entries before it, unless it's private.
pub spec fn lines(entered: [Entry]) -> [HistoryLine] {
  entry = entered.last() else return []
  earlier = entered[..entered.size - 1]
  lines(earlier)
    + if is_private(entry, earlier.last()) { [] } else { [line(entry, earlier.last())] }
}

// It lets a time stand that's empty, or that's already confirmed.
spec fn is_private(entry: Entry, previous: Entry?) -> Bool {
  entry.source is :confirmation
    and entry.mark == previous?.mark
    and (previous?.mark is none or previous?.source == :confirmation)
}

spec fn line(entry: Entry, previous: Entry?) -> HistoryLine {
  HistoryLine {
    entered: entry.entered.round_down(1s),
    mark: entry.mark,
    act: match (entry.source, previous?.mark, entry.mark) {
      (:marshal, none, some(_)) => :recorded
      (:marshal, some(_), some(_)) => :mended
      (:marshal, _, none) => :taken_by_marshal
      (:correction(_), _, some(_)) => :corrected
      (:correction(_), _, none) => :taken_by_director
      (:confirmation, _, _) => :confirmed
    },
    reason: if entry.source is :correction(reason) { reason } else { none },
  }
}

// Had anyone else made each entry, in the same job, the lines would be just the same.
pub proof fn names_nobody(ours: [Entry], theirs: [Entry]) {
  require ours.size == theirs.size
  require every index, it in ours {
    theirs[index] == Entry { ..it, author_id: theirs[index].author_id }
  }

  claim lines(ours) == lines(theirs)

  if ours.size > 0 {
    names_nobody(ours[..ours.size - 1], theirs[..theirs.size - 1])
  }
}
