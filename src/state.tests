// These tests break each rule in `State.rules` on purpose. The mutations never do, so nothing else
// would notice if a rule were weakened or removed.
import ./rows { PointDetails, RaceDetails, TeamDetails }

const start = Moment.epoch()

const otters = TeamDetails { bib: 1, name: "Otters", captain_id: "cat" }

fn staffed_point(name: rows.Name, distance: rows.Distance, marshal_id: Text) -> Point {
  Point { details: PointDetails { name, distance, cutoff: start + 1h }, marshal_ids: [marshal_id] }
}

fn one_race() -> State {
  var db = State {}
  db.races.insert("race", Race { details: RaceDetails { name: "Relay", starts: start } })
  db.points.insert(("race", "mill"), staffed_point("Mill", 10, "mo"))
  db.points.insert(("race", "ford"), staffed_point("Ford", 20, "fay"))
  db.teams.insert(("race", "otters"), Team { details: otters })
  db
}

// Returns whether the rules let `user_id` make this edit, three hours into the race. Dee directs.
fn is_allowed(user_id: Str, make_edit: fn(edit State), before: State = one_race()) -> Bool {
  role = if user_id == "dee" { Role.director } else { Role.member }
  var after = copy before, tx = saved_state.fake_tx(user_id, start + 3h, role.rank())
  make_edit(edit after)
  saved_state.run_rules(before, after, edit tx)
  tx.broken_rule is none
}

test "only a director can set someone else's name" {
  expect is_allowed("ann", db => db.names.put("ann", "Ann"))
  expect not is_allowed("bo", db => db.names.put("ann", "Ann"))
  expect is_allowed("dee", db => db.names.put("ann", "Ann"))
}

test "only a director sets up a race" {
  user = each("dee", "ann")
  race = Race { details: RaceDetails { name: "Other", starts: start } }
  expect is_allowed(user, db => db.races.put(each("race", "other"), race)) == (user == "dee")
  expect is_allowed(user, db => db.races.remove("race")) == (user == "dee")

  own_point = staffed_point("Mill", 10, "ann")
  expect is_allowed(user, db => db.points.put(("race", "mill"), own_point)) == (user == "dee")
}

test "a captain changes their own runners, and nothing else about a team" {
  key = ("race", "otters")
  lined_up = Team { details: otters, lineup: rows.Lineup { runners: ["Ada"] } }
  expect is_allowed(each("cat", "dee"), db => db.teams.put(key, lined_up))
  expect not is_allowed("ann", db => db.teams.put(key, lined_up))

  renumbered = Team { details: TeamDetails { ..otters, bib: 2 } }
  expect not is_allowed("cat", db => db.teams.put(each(key, ("race", "new")), renumbered))
  expect not is_allowed("cat", db => db.teams.remove(key))
}
