// The race that most scenes use.
import calls { ExportCall, Seen }
import time
import server/scenarios { TestClient }
import ./account { signed_in }
import ./course
import ./races
import ./rows { Bib, Distance, Name, PointDetails, RaceDetails, Slot, TeamDetails }
import ./people { invited }
import ./times
import ./teams

// Scenes begin on this day, just after 09:00 UTC.
pub fn at(time_of_day: Str) -> Moment {
  time.parse("2027-03-01T{time_of_day}Z") else panic("that isn't a time")
}

pub data Relay { director: TestClient, id: Text, mill: Text, ford: Text, harbor: Text }

// A race that started at 06:00. Its legs end at Mill, Ford and Harbor.
pub fn new_relay() -> Relay {
  director = signed_in("admin")
  details = RaceDetails { name: "Dale Relay", starts: at("06:00:00") }
  id = director.send(Server.races.create(details))
  mill = director.send(Server.course.add_point(id, point("Mill", 10, at("07:00:00"))))
  ford = director.send(Server.course.add_point(id, point("Ford", 22.5, at("09:30:00"))))
  harbor = director.send(Server.course.add_point(id, point("Harbor", 30, none)))
  Relay { director, id, mill, ford, harbor }
}

pub fn point(name: Name, distance: Distance, cutoff: Moment?) -> PointDetails {
  PointDetails { name, distance, cutoff }
}

pub fn Relay.page(self, rest: Str) -> Text { "/races/{@id}{rest}" }

pub fn Relay.enter(self, bib: Bib, name: Name, captain_id: Text? = none) -> Text {
  @director.send(Server.teams.add(@id, TeamDetails { bib, name, captain_id }))
}

// Returns a new member who marshals at this point, and their id.
pub fn Relay.marshal(self, name: Str, point_id: Str) -> (TestClient, Text) {
  (client, id) = invited(name)
  @director.send(Server.course.set_marshal(@id, point_id, id, true))
  (client, id)
}

pub fn arrival(point_id: Str, team_id: Str) -> Slot {
  Slot { point_id, subject: :arrival(team_id) }
}

pub fn send_off(point_id: Str) -> Slot { Slot { point_id, subject: :send_off } }

pub fn Relay.amending(self, slot: Slot, seen: Moment?, to: Moment?) -> ExportCall<()> {
  Server.times.amend(@id, slot, Seen.of(seen), to)
}

pub fn Relay.correcting(self, slot: Slot, seen: Moment?, to: Moment?) -> ExportCall<()> {
  Server.times.correct(@id, slot, Seen.of(seen), to, "From the paper sheet")
}
