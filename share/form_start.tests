test "a form leaves the present once the last known time is six hours old" {
  now = Clock.now()
  expect for_marshal(Clues { last_known: now - 6h }, now) == now - 6h
  expect for_marshal(Clues { last_known: now - each(6h - 1ms, 0s, -24h) }, now) == now
}

test "each job's form goes by the best clue that it uses" {
  now = Clock.now()
  (suggested, own, same_point, last_known) = (now - 7h, now - 8h, now - 9h, now - 10h)
  for (clues, expected) in [
    (Clues { suggested, own, same_point, last_known }, [own, suggested, own]),
    (Clues { own, same_point, last_known }, [own, own, own]),
    (Clues { same_point, last_known }, [last_known, same_point, same_point]),
    (Clues { last_known }, [last_known, last_known, now]),
    (Clues {}, [now, now, now]),
  ] {
    expect [for_marshal(clues, now), for_director(clues, now), for_captain(clues, now)] == expected
  }
}
