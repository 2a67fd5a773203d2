import calls { Edit }
import tasks
import server/scenarios { anonymous, kill, start }
import ./account { joined }
import ./course
import ./fixtures { arrival, at, mark, new_relay, point, send_off }
import ./main { play }
import ./races
import ./review
import ./teams

with scenarios

test "only a point's own marshal records there, and only while they're its marshal" {
  play(() => {
    relay = new_relay()
    (otters, (mo, mo_id)) = (relay.enter(1, "Otters"), relay.marshal("mo", relay.mill))
    at_ford = Server.times.record(relay.id, arrival(relay.ford, otters), at("08:00:00"))
    for outsider in [copy mo, joined("ann"), copy relay.director] {
      expect outsider.send(at_ford) fails e
        and e.message == "Only a marshal at Ford can record times there."
    }

    expect anonymous().send(at_ford) fails e and e.kind is :signed_out
    slot = arrival(relay.mill, otters)
    mo.send(Server.times.record(relay.id, slot, at("06:50:00")))
    relay.director.send(Server.course.set_marshal(relay.id, relay.mill, mo_id, false))
    expect mo.send(relay.amending(slot, at("06:50:00"), none)) fails e and e.kind is :forbidden
  })
}

test "a time has to be between the start and now" {
  play(() => {
    relay = new_relay()
    (slot, (mo, _)) =
      (arrival(relay.mill, relay.enter(1, "Otters")), relay.marshal("mo", relay.mill))
    expect mo.send(Server.times.record(relay.id, slot, at("06:00:00.900"))) fails e
      and e.message == "That's before the race's start."
    expect mo.send(Server.times.record(relay.id, slot, Clock.now() + each(7s, 9_000h))) fails e
      and e.message == "That time hasn't come yet."
  })
}

test "a tap for a team that isn't in the race is refused, even if its id is the send-off's key" {
  play(() => {
    relay = new_relay()
    (mo, _) = relay.marshal("mo", relay.mill)
    mo.send(Server.times.record(relay.id, send_off(relay.mill), at("07:00:00")))
    slot = arrival(relay.mill, each("nobody", send_off_key))
    expect mo.send(Server.times.record(relay.id, slot, at("07:00:00"))) fails e
      and e.kind is :not_found
  })
}

test "runners are sent off from the cutoff on, once, and never from the finish" {
  play(() => {
    relay = new_relay()
    ((mo, _), (hal, _)) = (relay.marshal("mo", relay.mill), relay.marshal("hal", relay.harbor))
    expect mo.send(Server.times.record(relay.id, send_off(relay.mill), at("06:59:59"))) fails e
      and e.message == "Runners can't be sent off before the cutoff."
    mo.send(Server.times.record(relay.id, send_off(relay.mill), at("07:00:00")))
    expect mo.send(Server.times.record(relay.id, send_off(relay.mill), at("07:05:00"))) fails e
      and e.code == "already_recorded"
    expect hal.send(Server.times.record(relay.id, send_off(relay.harbor), at("08:00:00"))) fails e
      and e.message == "Nobody is sent off from the finish."
  })
}

test "when three marshals tap the same runner at once, one time is saved" {
  play(() => {
    simulate(only: [], () => {
      relay = new_relay()
      slot = arrival(relay.mill, relay.enter(1, "Otters"))
      marshals = ["mo", "max", "mia"].map(name => relay.marshal(name, relay.mill).0)
      replies = tasks.map_index(marshals.size, i => {
        marshals[i].post_call(Server.times.record(relay.id, slot, at("06:50:0{i}")))
      })

      expect replies.count(reply => reply.status() == 200) == 1
      expect replies.count(reply => reply.contains("Otters at Mill already has a time")) == 2
    })
  })
}

test "a time outlasts a crash, and the same tap can be sent again" {
  play(() => {
    relay = new_relay()
    (slot, (mo, _)) =
      (arrival(relay.mill, relay.enter(1, "Otters")), relay.marshal("mo", relay.mill))
    mo.send(Server.times.record(relay.id, slot, at("06:50:00.400")))
    kill()
    start([])
    expect mo.send(Server.times.record(relay.id, slot, at("06:51:00"))) fails _
    mo.send(Server.times.record(relay.id, slot, at("06:50:00.400")))
  })
}

test "a tap is a repeat if its marshal has typed in that second, even if they took it away" {
  play(() => {
    relay = new_relay()
    (slot, (mo, _)) =
      (arrival(relay.mill, relay.enter(1, "Otters")), relay.marshal("mo", relay.mill))
    mo.send(relay.amending(slot, none, at("06:50:00")))
    mo.send(relay.amending(slot, at("06:50:00"), none))
    mo.send(Server.times.record(relay.id, slot, at("06:50:00")))
    expect relay.director.send(Server.review.log(relay.id)).map(it => it.time)
      == [none, some(at("06:50:00"))]
    mo.send(Server.times.record(relay.id, slot, at("06:50:01")))
    expect relay.director.send(Server.review.log(relay.id)).map(it => it.time)
      == [some(at("06:50:01")), none, some(at("06:50:00"))]
  })
}

test "a repeat from someone who may no longer record is accepted only while its time is on record" {
  play(() => {
    relay = new_relay()
    (slot, (mo, mo_id)) =
      (arrival(relay.mill, relay.enter(1, "Otters")), relay.marshal("mo", relay.mill))
    tap = Server.times.record(relay.id, slot, at("06:50:00"))
    mo.send(tap)
    relay.director.send(Server.course.set_marshal(relay.id, relay.mill, mo_id, false))
    mo.send(tap)

    relay.director.send(relay.correcting(slot, at("06:50:00"), at("06:51:00")))
    expect mo.send(tap) fails e and e.message == "Only a marshal at Mill can record times there."
    relay.director.send(Server.course.set_marshal(relay.id, relay.mill, mo_id, true))
    expect mo.send(tap) fails e and e.message.starts_with("A director has corrected that time")
  })
}

test "a marshal mends their own slip, but not a director's correction" {
  play(() => {
    relay = new_relay()
    (slot, (mo, _)) =
      (arrival(relay.mill, relay.enter(1, "Otters")), relay.marshal("mo", relay.mill))
    (first, second, third) = (at("06:50:00"), at("06:51:00"), at("06:52:00"))
    mo.send(Server.times.record(relay.id, slot, first))
    mo.send(relay.amending(slot, first, second))
    expect mo.send(relay.correcting(slot, second, third)) fails e and e.kind is :forbidden
    expect relay.director.send(relay.correcting(slot, first, third)) fails e
      and e.code == "changed_elsewhere"

    relay.director.send(relay.correcting(slot, second, third))
    expect mo.send(relay.amending(slot, third, first)) fails e
      and e.message == "A director has corrected that time, so only a director can change it."

    relay.director.send(relay.correcting(slot, third, none))
    mo.send(Server.times.record(relay.id, slot, first))  // This is the first tap, sent again.
    mo.send(Server.times.record(relay.id, slot, at("06:53:00")))
    mo.send(relay.amending(slot, at("06:53:00"), none))
  })
}

test "a marshal takes back their own tap, and nobody else's time" {
  play(() => {
    relay = new_relay()
    (slot, tapped) = (arrival(relay.mill, relay.enter(1, "Otters")), at("06:50:00.400"))
    ((mo, _), (max, _)) = (relay.marshal("mo", relay.mill), relay.marshal("max", relay.mill))
    mo.send(Server.times.take_back(relay.id, slot, tapped))
    mo.send(Server.times.record(relay.id, slot, tapped))
    max.send(Server.times.take_back(relay.id, slot, tapped))
    mo.send(Server.times.take_back(relay.id, slot, tapped + 1s))
    expect relay.director.send(Server.review.log(relay.id)).size == 1

    mo.send(Server.times.take_back(relay.id, slot, tapped))
    mo.send(Server.times.record(relay.id, slot, tapped))  // This is a try that was held up.
    expect relay.director.send(Server.review.log(relay.id)).map(it => (it.author, it.mark))
      == [("mo", none), ("mo", some(mark("06:50:00")))]
  })
}

test "what a recorded time depends on can't be taken from under it" {
  play(() => {
    relay = new_relay()
    director = copy relay.director
    director.send(
      relay.correcting(arrival(relay.mill, relay.enter(1, "Otters")), none, at("06:50:00"))
    )
    race = director.send(Server.races.get(relay.id))
    ford = copy race.points[1]

    for change in [
      Server.course.remove_point(relay.id, Seen.of(ford)),
      Server.teams.remove(relay.id, Seen.of(director.send(Server.teams.list(relay.id))[0])),
    ] {
      expect director.send(change) fails e and e.message.contains("has times")
    }

    expect director.send(Server.course.add_point(relay.id, point("Pub", 40, none))) fails e
      and e.message.contains("has times")
    moved = Edit.of(ford.details, point("Ford", 9, none))
    expect director.send(Server.course.edit_point(relay.id, relay.ford, moved)) fails e
      and e.message.contains("has times")
    remeasured = Edit.of(ford.details, point("Ford", 21, none))
    _ = director.send(Server.course.edit_point(relay.id, relay.ford, remeasured))

    later = Edit.of(race.details, rows.RaceDetails { ..race.details, starts: at("06:55:00") })
    expect director.send(Server.races.update(relay.id, later)) fails e
      and e.message == "The start has to be before every recorded time."
  })
}
