// One team's time, worked out from what the marshals recorded. Legs count from 0 here, and leg n
// ends at handoff n. The last handoff is the finish, so its send-off counts for nothing.

pub type Seconds = Int

// A time on a team's own clock, which is at 0 when its wave starts. Any two Moments are closer than
// this limit.
pub type RaceTime = Seconds where -(1 << 41) <= it <= 1 << 41

// What's recorded for one team at one point. `lacks_send_off` says that the team missed the cutoff,
// and that nothing is on record about a send-off. In a race that excuses that, `is_excused` says so
// in its place, and makes no difference to the score.
pub data Handoff {
  arrival: RaceTime? = none,
  send_off: RaceTime? = none,
  lacks_send_off: Bool = false,
  is_excused: Bool = false,
}

// When the outgoing runner left: at their teammate's arrival or the group send-off, whichever came
// first. If there's a send-off and no arrival, they're taken to have left with the group.
pub fn Handoff.departure(self) -> RaceTime? {
  claim if @lacks_send_off {
    result is none
  } else {
    (result == @arrival or result == @send_off)
      and (@arrival is not some(arrival) or (result is some(left) and left <= arrival))
      and (@send_off is not some(send_off) or (result is some(left) and left <= send_off))
  }

  if @lacks_send_off { return none }
  match (@arrival, @send_off) {
    (some(arrival), some(send_off)) => min(arrival, send_off)
    (arrival, none) => arrival
    (none, send_off) => send_off
  }
}

// How long both runners were on the road at once, which the order on the road doesn't show.
pub fn Handoff.deficit(self) -> Seconds {
  claim if @arrival is some(arrival) and @send_off is some(send_off) and arrival > send_off {
    result == arrival - send_off
  } else {
    result == 0
  }

  arrival = @arrival else return 0
  send_off = @send_off else return 0
  max(0, arrival - send_off)
}

// Whether the outgoing runner has been sent off and the incoming one has no time yet.
pub fn Handoff.is_overdue(self) -> Bool { @send_off is not none and @arrival is none }

pub fn leg_start(handoffs: [Handoff], leg: Size) -> RaceTime? {
  require leg < handoffs.size
  claim result == if leg == 0 { some(0) } else { handoffs[leg - 1].departure() }

  if leg == 0 { 0 } else { handoffs[leg - 1].departure() }
}

// A runner's own time. A leg that seems to end before it began has none, since one of its two times
// must be wrong, and counting it would put the team ahead of honest ones.
pub fn leg_time(handoffs: [Handoff], leg: Size) -> Seconds? {
  require leg < handoffs.size
  claim if result is some(time) { time > 0 }
  claim if leg_start(handoffs, leg) is some(start)
      and handoffs[leg].arrival is some(end)
      and end > start {
    result == some(end - start)
  } else {
    result is none
  }

  start = try leg_start(handoffs, leg)
  end = try handoffs[leg].arrival
  if end > start { end - start } else { none }
}

pub data Score {
  is_complete: Bool,
  // How many legs have a time, up to the first that doesn't, and what those add up to.
  legs_timed: Size,
  total: Seconds,
  deficit: Seconds,
}

pub fn score(handoffs: [Handoff]) -> Score {
  claim result.legs_timed <= handoffs.size
  claim every leg in 0..result.legs_timed { leg_time(handoffs, leg) is not none }
  claim result.legs_timed == handoffs.size or leg_time(handoffs, result.legs_timed) is none
  claim result.total == range_list(0, result.legs_timed).sum(leg => leg_time(handoffs, leg) else 0)
  claim result.is_complete == (handoffs.size > 0 and result.legs_timed == handoffs.size)
  claim result.deficit == handoffs[..max(0, handoffs.size - 1)].sum(handoff => handoff.deficit())

  // A team with a missing time is never complete.
  claim every handoff in handoffs {
    if handoff.arrival is none { not result.is_complete }
  }

  // A team's time is its time at the finish line plus its deficit, and so is never less.
  claim if result.is_complete {
    handoffs[handoffs.size - 1].arrival == some(result.total - result.deficit)
  }

  claim result.deficit >= 0

  var legs_timed = 0, total = 0
  while legs_timed < handoffs.size and leg_time(handoffs, legs_timed) is some(time) {
    // So far, the total is the latest arrival plus the deficits of the handoffs before it.
    invariant if legs_timed == 0 {
      total == 0
    } else {
      handoffs[legs_timed - 1].arrival
        == some(total - handoffs[..legs_timed - 1].sum(handoff => handoff.deficit()))
    }

    total += time
    legs_timed += 1
  }

  Score {
    is_complete: handoffs.size > 0 and legs_timed == handoffs.size,
    legs_timed,
    total,
    deficit: handoffs[..max(0, handoffs.size - 1)].sum(handoff => handoff.deficit()),
  }
}
