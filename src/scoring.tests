fn handoff(arrival: RaceTime?, send_off: RaceTime? = none) -> Handoff {
  Handoff { arrival, send_off }
}

test "a team that beats every cutoff has its time at the finish line" {
  expect score([handoff(100, send_off: 150), handoff(230, send_off: 230), handoff(300)])
    == Score { is_complete: true, legs_timed: 3, total: 300, deficit: 0 }
}

test "a team that's sent off twice owes both gaps" {
  // The legs take 180, 140 and 70.
  expect score([handoff(180, send_off: 150), handoff(290, send_off: 230), handoff(300)])
    == Score { is_complete: true, legs_timed: 3, total: 390, deficit: 90 }
}

test "a runner who was sent off can finish before their teammate arrives" {
  expect score([handoff(500, send_off: 150), handoff(250)])
    == Score { is_complete: true, legs_timed: 2, total: 600, deficit: 350 }
}

test "a send-off at the finish counts for nothing" {
  expect score([handoff(100, send_off: 50)])
    == Score { is_complete: true, legs_timed: 1, total: 100, deficit: 0 }
}

test "a team that has finished is still incomplete if an earlier time is missing" {
  handoffs = [handoff(100), handoff(none, send_off: 230), handoff(300)]
  expect score(handoffs) == Score { is_complete: false, legs_timed: 1, total: 100, deficit: 0 }
  expect leg_time(handoffs, 2) == 70
}

test "a leg that ends as it starts, or sooner, leaves the team incomplete" {
  expect score([handoff(100), handoff(each(99, 100)), handoff(300)])
    == Score { is_complete: false, legs_timed: 1, total: 100, deficit: 0 }
}

expect not score([]).is_complete

// This runs the race forward from what each runner takes, which the scorer is never told.
test "no send-off changes what a team's runners add up to" (legs: List<(u16, u16?)>) {
  var handoffs = List<Handoff>(), left = 0, expected = 0
  for (pace, cutoff) in legs {
    arrival = left + Int(pace) + 1
    send_off = cutoff.map(it => Int(it) * handoffs.size)
    handoffs.push(Handoff { arrival, send_off })
    left = if send_off is some(early) and early < arrival { early } else { arrival }
    expected += Int(pace) + 1
  }

  expect score(handoffs).total == expected
  expect score(handoffs).is_complete == not legs.is_empty()
}
