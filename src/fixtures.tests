// The race that most scenes use.
import calls { Edit, ExportCall, Seen }
import tasks
import time
import server/scenarios { TestClient, anonymous }
import ../share/first_wave { first_wave_id }
import ../share/stopwatch
import ./account { signed_in }
import ./closing
import ./course
import ./desk { DeskTeam }
import ./races
import ./review
import ./rows { Bib, Distance, Mark, Name, PointDetails, RaceDetails, Slot, TeamDetails, as_mark }
import ./people { invited }
import ./standings
import ./times
import ./teams
import ./waves { Wave, WaveDetails }

// Scenes begin on this day, just after 09:00 UTC.
pub fn at(time_of_day: Str) -> Moment {
  time.parse("2027-03-01T{time_of_day}Z") else panic("that isn't a time")
}

pub fn set_clock(time_of_day: Str) { scenarios.move_clock(at(time_of_day) - Clock.now()) }

pub fn mark(time_of_day: Str) -> Mark { :time(at(time_of_day)) }

pub data Relay { director: TestClient, id: Text, mill: Text, ford: Text, harbor: Text }

// A race that started at 06:00. Its legs end at Mill, Ford and Harbor.
pub fn new_relay(mill_cutoff: Str = "07:00:00", ford_cutoff: Moment? = at("09:30:00")) -> Relay {
  director = signed_in("admin")
  details = RaceDetails { name: "Dale Relay", starts: at("06:00:00") }
  id = director.send(Server.races.create(details))
  mill = director.send(Server.course.add_point(id, point("Mill", 10, at(mill_cutoff))))
  ford = director.send(Server.course.add_point(id, point("Ford", 22.5, ford_cutoff)))
  harbor = director.send(Server.course.add_point(id, point("Harbor", 30, none)))
  Relay { director, id, mill, ford, harbor }
}

// The same race, with the teams of `enter_teams`.
pub fn relay_of(teams: Size) -> Relay {
  relay = new_relay()
  _ = relay.enter_teams(teams)
  relay
}

pub fn point(name: Name, distance: Distance, cutoff: Moment?) -> PointDetails {
  PointDetails { name, distance, cutoff }
}

pub fn Relay.page(self, rest: Str) -> Text { "/races/{@id}{rest}" }

pub fn Relay.enter(
  self,
  bib: Bib,
  name: Name,
  captain_id: Text? = none,
  wave_id: Text = first_wave_id,
) -> Text {
  @director.send(Server.teams.add(@id, TeamDetails { bib, name, captain_id, wave_id }))
}

// Bibs run from 1, and this returns the teams' ids in that order.
pub fn Relay.enter_teams(self, count: Size) -> List<Text> {
  names: List<Name> = ["Otters", "Hares", "Owls"]
  List.filled_by(count, index => @enter(index + 1, names.get(index) else "Team {index + 1}"))
}

pub fn Relay.team_id(self, name: Str) -> Text {
  @director.send(Server.teams.list(@id)).first_where(it => it.details.name == name)?.id
    else panic("a team has that name")
}

// Returns a new member who marshals at this point, and their id.
pub fn Relay.marshal(self, name: Str, point_id: Str) -> (TestClient, Text) {
  (client, id) = invited(name)
  @director.send(Server.course.set_marshal(@id, point_id, id, true))
  (client, id)
}

pub fn arrival(point_id: Str, team_id: Str) -> Slot {
  Slot { point_id, subject: :arrival(team_id) }
}

pub fn send_off(point_id: Str) -> Slot { Slot { point_id, subject: :send_off } }

pub fn Relay.amending(self, slot: Slot, seen: Moment?, to: Moment?) -> ExportCall<()> {
  Server.times.amend(@id, slot, Seen.of(as_mark(seen)), as_mark(to))
}

pub fn Relay.correcting(self, slot: Slot, seen: Moment?, to: Moment?) -> ExportCall<()> {
  Server.times.correct(@id, slot, Seen.of(as_mark(seen)), as_mark(to), "From the paper sheet")
}

pub fn Relay.confirming(self, slot: Slot, seen: Moment?) -> ExportCall<()> {
  Server.times.confirm(@id, slot, Seen.of(as_mark(seen)))
}

// A sign-off from a screen that's read now, however much later it's sent.
pub fn Relay.finalizing(self) -> ExportCall<()> {
  Server.closing.make_final(@id, Seen.of(@director.send(Server.closing.readiness(@id))))
}

// Two people each send a call at the same instant. Returns the statuses of their replies.
pub fn at_once<A: Owned, B: Owned>(
  one: TestClient,
  ones_call: ExportCall<A>,
  other: TestClient,
  others_call: ExportCall<B>,
) -> List<Int> {
  tasks.map_index(2, index => {
    reply = if index == 0 { one.post_call(ones_call) } else { other.post_call(others_call) }
    reply.status()
  })
}

pub data Teams { otters: Text, hares: Text, snails: Text, owls: Text }

// The relay, once it's over. Mill sent runners off at 07:00, and Ford missed the Owls.
//
//            Mill      Ford      Harbor    Legs, in minutes    Total
//   Otters   07:12:30  07:50:00  08:40:00  72.5 + 50 + 50      2:52:30
//   Hares    06:55:00  07:55:00  08:45:00  55 + 60 + 50        2:45:00
//   Snails   08:10:00  08:00:00  08:55:00  130 + 60 + 55       4:05:00
//   Owls     06:45:00            08:30:00  45
pub fn run_relay(otters_captain: Text? = none) -> (Relay, Teams) {
  relay = new_relay()
  teams = Teams {
    otters: relay.enter(1, "Otters", otters_captain),
    hares: relay.enter(2, "Hares"),
    snails: relay.enter(3, "Snails"),
    owls: relay.enter(4, "Owls"),
  }

  rover = relay.rover()
  rover.send(Server.times.record(relay.id, send_off(relay.mill), at("07:00:00")))
  relay.record(rover, teams.otters, ["07:12:30", "07:50:00", "08:40:00"])
  relay.record(rover, teams.hares, ["06:55:00", "07:55:00", "08:45:00"])
  relay.record(rover, teams.snails, ["08:10:00", "08:00:00", "08:55:00"])
  relay.record(rover, teams.owls, ["06:45:00", "", "08:30:00"])
  (relay, teams)
}

// Mo marshals Mill, and captains the Otters.
pub data Duel { relay: Relay, otters: Text, hares: Text, mo: TestClient }

// The same race with only the Otters and the Hares, and no send-off on record.
pub fn run_duel() -> Duel {
  relay = new_relay()
  (mo, mo_id) = relay.marshal("mo", relay.mill)
  (otters, hares, rover) = (relay.enter(1, "Otters", mo_id), relay.enter(2, "Hares"), relay.rover())
  relay.record(rover, otters, ["07:12:30", "07:50:00", "08:40:00"])
  relay.record(rover, hares, ["06:55:00", "07:55:00", "08:45:00"])
  Duel { relay, otters, hares, mo }
}

// Returns a new member who marshals every point.
pub fn Relay.rover(self) -> TestClient {
  (rover, rover_id) = @marshal("rover", @mill)
  for point_id in [copy @ford, copy @harbor] {
    @director.send(Server.course.set_marshal(@id, point_id, rover_id, true))
  }

  rover
}

pub fn Relay.record(self, rover: TestClient, team_id: Str, times: [Str]) {
  for leg, point_id in [copy @mill, copy @ford, copy @harbor] {
    if times[leg].is_empty() { continue }
    rover.send(Server.times.record(@id, arrival(point_id, team_id), at(times[leg])))
  }
}

// ## Waves

pub data WaveRelay {
  relay: Relay,
  fast: Text,
  otters: Text,
  hares: Text,
  owls: Text,
  rover: TestClient,
}

// Main starts at 06:00 with the Otters, and Fast at 06:30 with the Hares and the Owls. Mill's
// cutoff is 07:30, and Ford has none.
pub fn new_wave_relay(otters_captain: Text? = none, hares_captain: Text? = none) -> WaveRelay {
  relay = new_relay(mill_cutoff: "07:30:00", ford_cutoff: none)
  fast = relay.director.send(relay.adding_wave("Fast", "06:30:00"))
  WaveRelay {
    otters: relay.enter(1, "Otters", otters_captain),
    hares: relay.enter(2, "Hares", hares_captain, wave_id: fast),
    owls: relay.enter(3, "Owls", wave_id: fast),
    rover: relay.rover(),
    relay,
    fast,
  }
}

// The same, once it's over. Mill sent runners off at 07:30.
//
//            Start   Mill    Ford    Harbor   Legs, in minutes   Total
//   Otters   06:00   07:10   08:15   09:10    70 + 65 + 55       3:10:00
//   Hares    06:30   07:20   08:20   09:15    50 + 60 + 55       2:45:00
//   Owls     06:30   07:42   08:25   09:05    72 + 55 + 40       2:47:00
pub fn run_wave_relay(otters_captain: Text? = none, hares_captain: Text? = none) -> WaveRelay {
  scenarios.wait(20m)
  race = new_wave_relay(otters_captain, hares_captain)
  (relay, rover) = (race.relay, race.rover)
  rover.send(Server.times.record(relay.id, send_off(relay.mill), at("07:30:00")))
  relay.record(rover, race.otters, ["07:10:00", "08:15:00", "09:10:00"])
  relay.record(rover, race.hares, ["07:20:00", "08:20:00", "09:15:00"])
  relay.record(rover, race.owls, ["07:42:00", "08:25:00", "09:05:00"])
  race
}

pub fn Relay.moving_teams(self, bibs: Str, wave_id: Str) -> ExportCall<Size> {
  Server.teams.move_to_wave(@id, bibs, wave_id)
}

// Changes a team's wave as its own form does.
pub fn Relay.rewaving(self, bib: Bib, wave_id: Str) -> ExportCall<TeamDetails> {
  team = @director.send(Server.teams.list(@id)).first_where(it => it.details.bib == bib)
    else panic("a team has that bib")
  Server.teams.update(@id, team.id, Edit.of(team.details, TeamDetails { ..team.details, wave_id }))
}

pub fn Relay.adding_wave(self, name: Name, starts: Str) -> ExportCall<Text> {
  Server.waves.add(@id, WaveDetails { name, starts: at(starts) })
}

pub fn Relay.waves(self) -> List<Wave> { anonymous().send(Server.races.get(@id)).waves }

pub fn Relay.wave(self, name: Str) -> Wave {
  @waves().first_where(it => it.details.name == name) else panic("there's no such wave")
}

pub fn Relay.moving_wave(self, name: Str, starts: Str) -> ExportCall<WaveDetails> {
  Wave { id, details } = @wave(name)
  Server.waves.update(@id, id, Edit.of(details, WaveDetails { ..details, starts: at(starts) }))
}

pub fn Relay.moving_start(self, starts: Moment) -> ExportCall<RaceDetails> {
  details = @director.send(Server.races.get(@id)).details
  Server.races.update(@id, Edit.of(details, RaceDetails { ..details, starts }))
}

pub fn Relay.moving_mills_cutoff(self, cutoff: Moment?) -> ExportCall<PointDetails> {
  details = copy @director.send(Server.races.get(@id)).points[0].details
  Server.course.edit_point(@id, @mill, Edit.of(details, point("Mill", 10, cutoff)))
}

// ## Reading a race back

// The standings as a visitor gets them, a line for each team.
pub fn Relay.results(self, through: Int? = none) -> List<Text> {
  anonymous().send(Server.standings.get(@id, through)).teams.map(team => {
    if team.status is not :complete { return "{team.name} incomplete" }
    "{team.place else 0} {team.name} {stopwatch.short(team.total)} +{stopwatch.short(team.deficit)}"
  })
}

fn Relay.teams_at(self, point_id: Str) -> List<DeskTeam> {
  anonymous().send(Server.desk.get(@id, point_id)).teams
}

// Each team's time at this point, in order of bib.
pub fn Relay.arrivals(self, point_id: Str) -> List<Moment?> {
  @teams_at(point_id).map(it => it.arrival.time)
}

pub fn Relay.bibs_arrived(self, point_id: Str) -> List<Int> {
  @teams_at(point_id).filter(it => it.arrival.time is not none).map(it => it.bib)
}

// What the director's review lists.
pub fn Relay.problems(self) -> List<Text> {
  @director.send(Server.review.problems(@id)).map(it => "{it.time.title}: {it.kind.name}")
}
