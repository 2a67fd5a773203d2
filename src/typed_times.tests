// No form can know which day a missing time is for, so each begins from the times on record.
import calls { Seen }
import test_tabs { BrowserTab, css }
import server/scenarios
import ./fixtures { Relay, arrival, at, new_relay, send_off, set_clock }
import ./main { play }
import ./people { invited }
import ./queries
import ./rows { Slot }
import ./times

with scenarios, test_tabs

fn move_clock_to(time: Moment) { scenarios.move_clock(time - Clock.now()) }

fn tuesday_morning() -> Moment { at("11:00:00") + 24h }

// Opens a form, and gives the date and time that it begins at.
fn start_of(tab: BrowserTab, button: Str) -> Text {
  tab.click(button)
  "{tab.value(css("[name=time]"))} and {tab.value("Seconds")}s"
}

// Only the Hares have no time at Harbor, where the latest is 08:55:00. Gives its marshal's desk.
fn missed_finish(now: Moment) -> (Relay, BrowserTab) {
  relay = new_relay()
  (rover, (hal, _)) = (relay.rover(), relay.marshal("hal", relay.harbor))
  relay.record(rover, relay.enter(1, "Otters"), ["06:50:00", "07:50:00", "08:40:00"])
  relay.record(rover, relay.enter(2, "Hares"), ["06:55:00", "07:55:00", ""])
  relay.record(rover, relay.enter(3, "Owls"), ["06:58:00", "08:00:00", "08:55:00"])
  move_clock_to(now)
  (relay, hal.open_tab(relay.page("/points/{relay.harbor}")))
}

test "a finish that's typed in the next day is on the day of the race" {
  play(() => {
    (relay, tab) = missed_finish(tuesday_morning())
    expect start_of(tab, "Type in Hares at Harbor") == "2027-03-01T08:55 and 0s"
    tab.type("Time", tab.value("Time").replace(":55", ":45"))
    tab.click("Save time")
    expect relay.results()[1] == "2 Hares 2:45:00 +0:00"
  })
}

test "one that's typed in during the race begins at the present" {
  play(() => {
    (_, tab) = missed_finish(at("09:10:00.300"))
    expect start_of(tab, "Type in Hares at Harbor") == "2027-03-01T09:10 and 0s"
  })
}

test "at a point with no times, both forms begin at an earlier point's latest, or else the start" {
  play(() => {
    (relay, has_times) = (new_relay(), each(true, false))
    (rover, otters, hares) = (relay.rover(), relay.enter(1, "Otters"), relay.enter(2, "Hares"))
    if has_times {
      relay.record(rover, otters, ["06:50:00", "07:50:00", ""])
      relay.record(rover, hares, ["06:55:00", "08:00:00", ""])
    }

    move_clock_to(tuesday_morning())
    for (person, verb) in [(rover, "Type in"), (copy relay.director, "Correct")] {
      tab = person.open_tab(relay.page("/points/{relay.harbor}"))
      expect start_of(tab, "{verb} Hares at Harbor")
        == if has_times { "2027-03-01T08:00 and 0s" } else { "2027-03-01T06:00 and 0s" }
    }
  })
}

test "that nobody was sent off is no time to begin at, and a time that's on record begins at itself" {
  play(() => {
    relay = new_relay()
    rover = relay.rover()
    relay.record(rover, relay.enter(1, "Otters"), ["07:12:30", "", ""])
    relay.record(rover, relay.enter(2, "Hares"), ["06:55:00", "", ""])
    move_clock_to(tuesday_morning())
    rover.send(Server.times.amend(relay.id, send_off(relay.ford), Seen.of(none), :nobody_sent_off))

    for (person, verb) in [(copy rover, "Type in"), (copy relay.director, "Correct")] {
      tab = person.open_tab(relay.page("/points/{relay.ford}"))
      expect start_of(tab, "{verb} Hares at Ford") == "2027-03-01T07:12 and 30s"
    }

    mill = rover.open_tab(relay.page("/points/{relay.mill}"))
    expect start_of(mill, "Change Hares at Mill") == "2027-03-01T06:55 and 0s"
  })
}

// ## Any form, in any race

// A time is so many minutes after 07:00, which is when both cutoffs are.
data Entered { minutes: u8, is_taken_away: Bool }

// For the Otters, the Hares and the send-off. A point that's none has never had a time.
type PointTimes = [Entered; 3]?
type Leg = Int where 0 <= it <= 2

// Enters a point's times, and gives those that stay on record.
fn enter_times(relay: Relay, slots: [Slot], times: PointTimes) -> List<Moment> {
  entries = times else return []
  var on_record = List<Moment>()
  for index, slot in slots {
    time = at("07:00:00") + Int(entries[index].minutes) * 1m
    relay.director.send(relay.correcting(slot, none, time))
    if entries[index].is_taken_away {
      relay.director.send(relay.correcting(slot, time, none))
    } else {
      on_record.push(time)
    }
  }

  on_record
}

fn to_the_minute(time: Moment) -> Text { "{time}".first_bytes(16) }

// The Snails have no time at the point for `leg`, and have queried that.
test "every form for a missing time begins at the latest by its point, unless that's recent" (
  times: [PointTimes; 3],
  leg: Leg,
  is_recent: Bool,
) {
  set_time_limit(5m)
  play(() => {
    set_clock("11:30:00")
    relay = new_relay(ford_cutoff: at("07:00:00"))
    (rover, (cat, cat_id)) = (relay.rover(), invited("cat"))
    (otters, hares) = (relay.enter(1, "Otters"), relay.enter(2, "Hares"))
    snails = relay.enter(3, "Snails", cat_id)
    points = [copy relay.mill, copy relay.ford, copy relay.harbor]
    var on_record = List<List<Moment>>()
    for index, id in points {
      slots = [arrival(id, otters), arrival(id, hares), send_off(id)]
      on_record.push(enter_times(relay, slots[..if index < 2 { 3 } else { 2 }], times[index]))
    }

    // A later arrival puts the missing one in the review, and a query needs the race to have a
    // time.
    finish = arrival(relay.harbor, snails)
    relay.director.send(relay.correcting(finish, none, at("11:20:00")))
    if leg == 2 {
      relay.director.send(relay.correcting(finish, at("11:20:00"), none))
    }

    cat.send(Server.queries.raise(relay.id, snails, arrival(points[leg], snails), none, "We came"))

    found = on_record[..leg + 1].filter_map(it => it.max()).last() else at("06:00:00")
    move_clock_to(found + (if is_recent { 6h - 1m } else { 6h }) + 5s)
    expected = to_the_minute(if is_recent { Clock.now() } else { found })
    title = "Snails at {["Mill", "Ford", "Harbor"][leg]}"
    desk = relay.page("/points/{points[leg]}")
    expect start_of(rover.open_tab(desk), "Type in {title}").starts_with(expected)

    directors = if on_record[leg].is_empty() {
      [expected]
    } else {
      on_record[leg].map(to_the_minute)
    }

    tab = relay.director.open_tab("/")
    for (page, button) in [
      (desk, "Correct {title}"),
      (relay.page("/team/{snails}"), "Correct {title}"),
      (relay.page("/review"), "Correct {title}"),
      (relay.page("/queries"), "Answer Snails on {title}"),
    ] {
      if leg == 2 and page.ends_with("/review") { continue }
      tab.visit(page)
      expect directors.has(start_of(tab, button).first_bytes(16))
    }
  })
}
