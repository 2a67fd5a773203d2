test "a form leaves the present once the latest time is six hours old" {
  now = Clock.now()
  expect first_guess(now - 6h, now) == now - 6h
  expect first_guess(now - each(6h - 1ms, 0s, -24h), now) == now
}
