// Where a form for a time begins. No form can know which day a missing time is for, so it goes by
// the times on record. The server looks those up, in src/clues.stet, and the page adds the present
// as the form opens.

pub data Clues {
  // What a captain says that the time should be, for the form that answers their query.
  suggested: Moment? = none,
  // The time itself, if it's on record.
  own: Moment? = none,
  // One of the times at the same point.
  same_point: Moment? = none,
  // The latest time at that point, or else at the nearest earlier one that has any, or else the
  // race's start.
  last_known: Moment? = none,
}

// Narrows a point's clues to one of its times. One that's on record needs no others.
pub fn Clues.about(self, own: Moment?) -> Clues {
  if own is none { self } else { Clues { own } }
}

pub fn for_marshal(clues: Clues, now: Moment) -> Moment { clues.own else best_guess(clues, now) }

pub fn for_director(clues: Clues, now: Moment) -> Moment {
  clues.suggested else clues.own else clues.same_point else best_guess(clues, now)
}

// A captain's form begins blank, so this only decides a time in the hour that the clocks repeat.
pub fn for_captain(clues: Clues, now: Moment) -> Moment { clues.own else clues.same_point else now }

// While the race is on, the present is nearer the mark, and afterwards it may be the wrong day.
fn best_guess(clues: Clues, now: Moment) -> Moment {
  if clues.last_known is some(time) and now - time >= 6h { time } else { now }
}
