// No form can know which day a missing time is for, so each begins from the times on record.
import test_tabs { BrowserTab, css }
import server/scenarios
import ./fixtures { Relay, at, new_relay }
import ./main { play }

with scenarios, test_tabs

fn move_clock_to(time: Moment) { scenarios.move_clock(time - Clock.now()) }

fn tuesday_morning() -> Moment { at("11:00:00") + 24h }

// Opens a form, and gives the date and time that it begins at.
fn start_of(tab: BrowserTab, button: Str) -> Text {
  tab.click(button)
  "{tab.value(css("[name=time]"))} and {tab.value("Seconds")}s"
}

// Only the Hares have no time at Harbor, where the latest is 08:55:00. Gives its marshal's desk.
fn missed_finish(now: Moment) -> (Relay, BrowserTab) {
  relay = new_relay()
  (rover, (hal, _)) = (relay.rover(), relay.marshal("hal", relay.harbor))
  relay.record(rover, relay.enter(1, "Otters"), ["06:50:00", "07:50:00", "08:40:00"])
  relay.record(rover, relay.enter(2, "Hares"), ["06:55:00", "07:55:00", ""])
  relay.record(rover, relay.enter(3, "Owls"), ["06:58:00", "08:00:00", "08:55:00"])
  move_clock_to(now)
  (relay, hal.open_tab(relay.page("/points/{relay.harbor}")))
}

test "a finish that's typed in the next day is on the day of the race" {
  play(() => {
    (relay, tab) = missed_finish(tuesday_morning())
    expect start_of(tab, "Type in Hares at Harbor") == "2027-03-01T08:55 and 0s"
    tab.type("Time", tab.value("Time").replace(":55", ":45"))
    tab.click("Save time")
    expect relay.results()[1] == "2 Hares 2:45:00 +0:00"
  })
}

test "one that's typed in during the race begins at the present" {
  play(() => {
    (_, tab) = missed_finish(at("09:10:00.300"))
    expect start_of(tab, "Type in Hares at Harbor") == "2027-03-01T09:10 and 0s"
  })
}

test "at a point with no times, both forms begin at an earlier point's latest, or else the start" {
  play(() => {
    (relay, has_times) = (new_relay(), each(true, false))
    (rover, otters, hares) = (relay.rover(), relay.enter(1, "Otters"), relay.enter(2, "Hares"))
    if has_times {
      relay.record(rover, otters, ["06:50:00", "07:50:00", ""])
      relay.record(rover, hares, ["06:55:00", "08:00:00", ""])
    }

    move_clock_to(tuesday_morning())
    for (person, verb) in [(rover, "Type in"), (copy relay.director, "Correct")] {
      tab = person.open_tab(relay.page("/points/{relay.harbor}"))
      expect start_of(tab, "{verb} Hares at Harbor")
        == if has_times { "2027-03-01T08:00 and 0s" } else { "2027-03-01T06:00 and 0s" }
    }
  })
}
