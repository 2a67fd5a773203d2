import ./scoring { RaceTime }

// A team on a course of three legs, where runners were sent off from the first point at 150.
fn team(id: Str, first: RaceTime?, second: RaceTime?, finish: RaceTime?) -> Entrant {
  Entrant(id, [
    Handoff { arrival: first, send_off: 150 },
    Handoff { arrival: second },
    Handoff { arrival: finish },
  ])
}

// Gives each team's id, true place and place on the road.
fn results(entrants: [Entrant]) -> List<(Text, Int, Int?)> {
  in_true_order(entrants).map(entrant => {
    road = entrant.position.map(position => road_place(entrants, position))
    (entrant.id, place(entrants, entrant.score), road)
  })
}

test "the first team across the line loses if its deficit is more than its lead" {
  expect results([team("late", 200, 240, 300), team("steady", 140, 250, 320)])
    == [("steady", 1, some(2)), ("late", 2, some(1))]
}

test "teams with the same time share a place" {
  teams = [team("c", 100, 200, 330), team("a", 160, 240, 310), team("b", 140, 250, 320)]
  expect results(teams) == [("a", 1, some(1)), ("b", 1, some(2)), ("c", 3, some(3))]
}

test "incomplete teams come last, however fast, and go by how many legs they have times for" {
  teams = [
    team("absent", none, none, none),
    team("missed", 50, none, 120),
    team("running", 140, 260, none),
    team("slow", 900, 950, 999),
  ]

  expect results(teams)
    == [("slow", 1, some(2)), ("running", 2, some(3)), ("missed", 3, some(1)), ("absent", 4, none)]
}

test "places never get better down the list" (times: List<(u8?, u8?, u8?)>) {
  teams =
    times.map(((a, b, c)) => team("", a.map(n => Int(n)), b.map(n => Int(n)), c.map(n => Int(n))))
  places = results(teams).map(row => row.1)
  expect places == places.sorted()
}
