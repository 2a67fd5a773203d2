// The race that most scenes use.
import calls { ExportCall, Seen }
import time
import server/scenarios { TestClient }
import ./account { signed_in }
import ./course
import ./races
import ./rows { Bib, Distance, Name, PointDetails, RaceDetails, Slot, TeamDetails }
import ./people { invited }
import ./times
import ./teams

// Scenes begin on this day, just after 09:00 UTC.
pub fn at(time_of_day: Str) -> Moment {
  time.parse("2027-03-01T{time_of_day}Z") else panic("that isn't a time")
}

pub data Relay { director: TestClient, id: Text, mill: Text, ford: Text, harbor: Text }

// A race that started at 06:00. Its legs end at Mill, Ford and Harbor.
pub fn new_relay() -> Relay {
  director = signed_in("admin")
  details = RaceDetails { name: "Dale Relay", starts: at("06:00:00") }
  id = director.send(Server.races.create(details))
  mill = director.send(Server.course.add_point(id, point("Mill", 10, at("07:00:00"))))
  ford = director.send(Server.course.add_point(id, point("Ford", 22.5, at("09:30:00"))))
  harbor = director.send(Server.course.add_point(id, point("Harbor", 30, none)))
  Relay { director, id, mill, ford, harbor }
}

pub fn point(name: Name, distance: Distance, cutoff: Moment?) -> PointDetails {
  PointDetails { name, distance, cutoff }
}

pub fn Relay.page(self, rest: Str) -> Text { "/races/{@id}{rest}" }

pub fn Relay.enter(self, bib: Bib, name: Name, captain_id: Text? = none) -> Text {
  @director.send(Server.teams.add(@id, TeamDetails { bib, name, captain_id }))
}

// Returns a new member who marshals at this point, and their id.
pub fn Relay.marshal(self, name: Str, point_id: Str) -> (TestClient, Text) {
  (client, id) = invited(name)
  @director.send(Server.course.set_marshal(@id, point_id, id, true))
  (client, id)
}

pub fn arrival(point_id: Str, team_id: Str) -> Slot {
  Slot { point_id, subject: :arrival(team_id) }
}

pub fn send_off(point_id: Str) -> Slot { Slot { point_id, subject: :send_off } }

pub fn Relay.amending(self, slot: Slot, seen: Moment?, to: Moment?) -> ExportCall<()> {
  Server.times.amend(@id, slot, Seen.of(seen), to)
}

pub fn Relay.correcting(self, slot: Slot, seen: Moment?, to: Moment?) -> ExportCall<()> {
  Server.times.correct(@id, slot, Seen.of(seen), to, "From the paper sheet")
}

pub data Teams { otters: Text, hares: Text, snails: Text, owls: Text }

// The relay, once it's over. Mill sent runners off at 07:00, and Ford missed the Owls.
//
//            Mill      Ford      Harbor    Legs, in minutes    Total
//   Otters   07:12:30  07:50:00  08:40:00  72.5 + 50 + 50      2:52:30
//   Hares    06:55:00  07:55:00  08:45:00  55 + 60 + 50        2:45:00
//   Snails   08:10:00  08:00:00  08:55:00  130 + 60 + 55       4:05:00
//   Owls     06:45:00            08:30:00  45
pub fn run_relay(otters_captain: Text? = none) -> (Relay, Teams) {
  relay = new_relay()
  teams = Teams {
    otters: relay.enter(1, "Otters", otters_captain),
    hares: relay.enter(2, "Hares"),
    snails: relay.enter(3, "Snails"),
    owls: relay.enter(4, "Owls"),
  }

  (rover, rover_id) = relay.marshal("rover", relay.mill)
  points = [copy relay.mill, copy relay.ford, copy relay.harbor]
  for point_id in points {
    relay.director.send(Server.course.set_marshal(relay.id, point_id, rover_id, true))
  }

  rover.send(Server.times.record(relay.id, send_off(relay.mill), at("07:00:00")))
  for (team_id, times) in [
    (copy teams.otters, ["07:12:30", "07:50:00", "08:40:00"]),
    (copy teams.hares, ["06:55:00", "07:55:00", "08:45:00"]),
    (copy teams.snails, ["08:10:00", "08:00:00", "08:55:00"]),
    (copy teams.owls, ["06:45:00", "", "08:30:00"]),
  ] {
    for leg, text in times {
      if text.is_empty() { continue }
      rover.send(Server.times.record(relay.id, arrival(points[leg], team_id), at(text)))
    }
  }

  (relay, teams)
}
