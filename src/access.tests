import calls { Edit, Seen }
import server/access_test { Customer }
import server/request_search
import server/scenarios { TestClient, anonymous, checkpoint }
import server/two_worlds
import ./account { joined, mailed_code, signed_in }
import ./fixtures { Relay, arrival, at, mark, new_relay, send_off }
import ./main { play }
import ./people { id_of, invited }
import ./rows { Lineup, RaceDetails, TeamDetails }
import ./course
import ./times
import ./teams
import ./queries
import ./races
import ./closing
import ./reset
import ./waves

// This fails if a user can see or change what's another's, or use what's only for staff. It finds
// each export by itself. Results are public, so the routes that show them are listed as shared.
test "each route keeps users apart" with scenarios {
  set_time_limit(5m)
  access_test.run(play, set_up_users, [
    :shared("/_calls/account/join"),
    :shared("/_calls/reset/*"),
    :shared("/_calls/races/list"),
    :shared("/_calls/races/get"),
    :shared("GET /results/:race_id"),
    :shared("/_calls/splits/get"),
    :shared("/_calls/desk/get"),
    :shared("/_calls/standings/get"),
    :shared("/_calls/times/server_time"),
  ])
}

// The test above lets a `:shared` route send anything. This one plays a scene twice, changing only
// a secret, and fails if any route then sends an outsider something different. queries.tests has
// another, for a captain's query.
test "only a director can tell what a member's email address is" with scenarios {
  set_time_limit(5m)
  two_worlds.run(play, worlds => {
    (admin, (bo, bo_id)) = (signed_in("admin"), invited("bo"))
    relay = new_relay()
    _ = worlds.secretly_either(
      owner: admin,
      outsiders: [copy bo, anonymous()],
      () => admin.post_call(Server.people.invite("Ann", "ann@example.com", :member)),
      () => admin.post_call(Server.people.invite("Ann", "amy@example.com", :member)),
    )

    // The test can't make up arguments for these.
    for outsider in [copy bo, anonymous()] {
      _ = outsider.post_call(relay.correcting(send_off(relay.mill), none, at("07:00:00")))
      _ = outsider.post_call(relay.confirming(send_off(relay.mill), at("07:00:00")))
      _ = outsider.post_call(Server.course.set_marshal(relay.id, relay.mill, bo_id, true))
    }
  })
}

// List what a lower role may use after `except`, so that a route that's added later is refused too.
const only_for_admins = """
  /_calls/people/* except /_calls/people/list /_calls/people/invite /_calls/people/withdraw
  /_calls/people/set_disabled
  """

// This is called for each of two users, on one server. Each marshals and captains in their own
// race.
fn set_up_users(name: Str) -> Customer {
  ((user, user_id), signed_out) = (invited(name), joined("old-{name}"))
  expect signed_out.post("/_calls/sign_out", "").status() == 204
  ((clerk, _), (leaver, leaver_id)) =
    (invited("clerk-{name}", :director), invited("left-{name}", :director))
  manage_accounts(name)
  set_up_and_delete_a_race()
  relay = new_relay()
  take_part(relay, user, user_id, name)
  direct(relay)
  Customer {
    people: [user],
    staff: [copy relay.director, copy clerk],  // They may see every user's data.
    staff_only: [
      "/_calls/closing/*", "/_calls/course/*", "/_calls/people/*", "/_calls/queries/answer",
      "/_calls/queries/answer_start", "/_calls/races/create", "/_calls/races/update",
      "/_calls/review/*", "/_calls/sample/load", "/_calls/teams/add", "/_calls/teams/list",
      "/_calls/teams/move_to_wave", "/_calls/teams/remove", "/_calls/teams/update",
      "/_calls/times/confirm", "/_calls/times/correct", "/_calls/waves/*",
    ],
    refused: [(signed_out, "/_calls/account/my_name"), (clerk, only_for_admins)],
    leavers: [(leaver, relay.director.new_call(Server.people.set_disabled(leaver_id, true)))],
  }
}

// Leaves an invitation open and a mailed link unused, so that the tests have some to work on.
fn manage_accounts(name: Str) {
  admin = signed_in("admin")
  for guest in ["gone-{name}", "due-{name}"] {
    admin.send(Server.people.invite(guest, "{guest}@example.com", :member))
  }

  admin.send(Server.people.set_role(id_of(admin, "due-{name}"), :director))
  admin.send(Server.people.withdraw(id_of(admin, "gone-{name}")))

  // The search can't read mail, so this refused call shows it a code that still works.
  since = checkpoint()
  anonymous().send(Server.reset.send_link("old-{name}@example.com"))
  expect anonymous()
    .send(Server.reset.set_password(mailed_code("old-{name}", since), "short")) fails _
}

// Makes each of a marshal's and a captain's calls, which the tests then copy and vary.
fn take_part(relay: Relay, user: TestClient, user_id: Str, name: Str) {
  team = relay.enter(1, "Otters", user_id)
  relay.director.send(Server.course.set_marshal(relay.id, relay.mill, user_id, true))
  (slot, first) = (arrival(relay.mill, team), at("07:10:00"))
  user.send(Server.times.record(relay.id, send_off(relay.mill), at("07:00:00")))
  user.send(Server.times.record(relay.id, slot, first))
  user.send(Server.times.take_back(relay.id, slot, first))
  user.send(relay.amending(slot, none, at("07:11:00")))

  named = Edit.of(Lineup { runners: ["", "", ""] }, Lineup { runners: ["Ada", "", ""] })
  _ = user.send(Server.teams.name_runners(relay.id, team, named))
  user.send(Server.queries.raise(relay.id, team, slot, :time(first), "A slip, says {name}"))
  user.send(Server.queries.withdraw(user.send(Server.queries.list(relay.id))[0].id))
  user.send(Server.queries.raise(relay.id, team, send_off(relay.mill), none, "Early, says {name}"))
  missed = arrival(relay.ford, team)
  user.send(Server.queries.raise(relay.id, team, missed, :time(first), "Too slow, says {name}"))
  fast = relay.director.send(relay.adding_wave("Fast", "06:30:00"))
  user.send(Server.queries.raise_start(relay.id, team, fast, "We left later, says {name}"))
}

// The same for the director's calls, in a race that has no times yet and is then deleted.
fn set_up_and_delete_a_race() {
  spare = new_relay()
  (director, id) = (copy spare.director, copy spare.id)
  race = director.send(Server.races.get(id))
  renamed = Edit.of(race.details, RaceDetails { ..race.details, name: "Spare" })
  _ = director.send(Server.races.update(id, renamed))
  moved = Edit.of(race.points[0].details, fixtures.point("Mill", 11, at("07:30:00")))
  _ = director.send(Server.course.edit_point(id, spare.mill, moved))
  director.send(Server.course.remove_point(id, Seen.of(race.points[2])))
  _ = director.send(spare.adding_wave("Fast", "06:30:00"))
  _ = director.send(spare.moving_wave("Fast", "06:20:00"))
  director.send(Server.waves.remove(id, Seen.of(spare.wave("Fast"))))
  _ = spare.enter(1, "Snails")
  director.send(Server.teams.remove(id, Seen.of(director.send(Server.teams.list(id))[0])))
  director.send(spare.finalizing())
  director.send(Server.closing.reopen(id))
  director.send(Server.closing.delete(id, "Spare"))
}

// These only work once, so they come last.
fn direct(relay: Relay) {
  (director, details) = (copy relay.director, TeamDetails { bib: 2, name: "Hares" })
  hares = director.send(Server.teams.add(relay.id, details))
  fast = relay.wave("Fast").id
  start = copy director.send(Server.queries.list(relay.id))[0].id
  director.send(Server.queries.answer_start(start, Seen.of(relay.wave("Main")), fast, "You did"))
  _ = director.send(relay.moving_wave("Fast", "06:35:00"))
  id = copy director.send(Server.queries.list(relay.id))[1].id
  director.send(relay.correcting(arrival(relay.ford, hares), none, at("08:00:00")))
  director.send(
    Server.times.correct(relay.id, send_off(relay.ford), Seen.of(none), :nobody_sent_off, "Fog")
  )
  director.send(relay.confirming(arrival(relay.ford, hares), at("08:00:00")))
  _ = director.send(Server.teams.update(relay.id, hares, Edit.of(details, TeamDetails {
    ..details,
    bib: 4,
  })))

  _ = director.send(relay.moving_teams("1-4", fast))
  director.send(
    Server.queries.answer(
      id,
      Seen.of(some(mark("07:00:00"))),
      :corrected(mark("07:01:00")),
      "It was",
    )
  )
}

test "no request breaks a rule, or panics" (seed: request_search.Seed) with scenarios {
  set_time_limit(5m)
  request_search.run(play, seed, set_up_users)
}
