// Puts teams in their true order, and in the order that a spectator would see on the road.
import ./scoring { Handoff, Score, Seconds }

// The furthest point that one of a team's runners has reached, counting from 1, and when. That's
// counted from the race's start, since a spectator sees every wave on the same road.
pub data Position { point: Size, at: Seconds }

pub data Entrant { id: Text, handoffs: List<Handoff>, score: Score, position: Position? }

// `start` is how long after the race's start the team's wave went.
pub fn Entrant.new(id: Str, handoffs: [Handoff], start: Seconds = 0) -> Entrant {
  claim result.id == id and result.score == scoring.score(handoffs)

  Entrant { id, handoffs, score: scoring.score(handoffs), position: position_of(handoffs, start) }
}

fn position_of(handoffs: [Handoff], start: Seconds) -> Position? {
  furthest = try handoffs.find_last_where(handoff => handoff.arrival is not none)
  Position { point: furthest + 1, at: start + (try handoffs[furthest].arrival) }
}

// Complete teams come first. The rest go by how many legs they have times for, since fewer legs
// would otherwise look faster.
fn true_order(score: Score) -> (Bool, Int, Seconds) {
  (not score.is_complete, if score.is_complete { 0 } else { -score.legs_timed }, score.total)
}

// The same order, for the claims.
pub spec fn is_ahead(one: Score, other: Score) -> Bool {
  if one.is_complete != other.is_complete { return one.is_complete }
  if one.is_complete or one.legs_timed == other.legs_timed { return one.total < other.total }
  one.legs_timed > other.legs_timed
}

// Teams that tie share a place, and the next place is skipped.
pub fn place(entrants: [Entrant], score: Score) -> Int {
  claim result == 1 + entrants.count(it => is_ahead(it.score, score))

  1 + entrants.count(other => true_order(other.score) < true_order(score))
}

// An incomplete team's place is always worse than a complete one's, and never shared with it.
pub proof fn incomplete_is_placed_below(entrants: [Entrant], complete: Size, other: Score) {
  require complete < entrants.size and entrants[complete].score.is_complete
  require not other.is_complete
  claim place(entrants, entrants[complete].score) < place(entrants, other)
}

pub fn road_place(entrants: [Entrant], position: Position) -> Int {
  1 + entrants.count(other => {
    other.position is some(theirs) and (-theirs.point, theirs.at) < (-position.point, position.at)
  })
}

// Teams that tie stay in the order that they were given.
pub fn in_true_order(entrants: [Entrant]) -> List<Entrant> {
  claim is_permutation(result, entrants)
  claim every later in 0..result.size {
    every earlier in 0..later { not is_ahead(result[later].score, result[earlier].score) }
  }

  entrants.sorted_by(entrant => true_order(entrant.score))
}
