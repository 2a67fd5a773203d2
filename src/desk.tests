import calls { Edit }
import test_tabs { css, open_blank_tab, open_tab }
import time
import server/scenarios { wait }
import ./desk_fixtures { open_desk }
import ./fixtures { arrival, at, new_relay, run_relay }
import ./main { play }
import ./people { invited }
import ./course
import ./races
import ./times

with scenarios, test_tabs

test "a visitor sees a point's arrivals, latest first, and can change nothing" {
  play(() => {
    (relay, _) = run_relay()
    tab = open_tab(relay.page("/points/{relay.mill}"))
    expect tab.texts(css(".team a")) == ["Snails", "Otters", "Hares", "Owls"]
    expect tab.texts(css(".time-of-day"))
      == ["Mon 7:00:00 AM", "Mon 8:10:00 AM", "Mon 7:12:30 AM", "Mon 6:55:00 AM", "Mon 6:45:00 AM"]
    expect tab.texts(css(".deficit")) == ["+1:10:00", "+12:30"]
    expect tab.count(css("main button")) == 0
    tab.visit(relay.page("/points/{relay.ford}"))
    expect tab.is_visible("3 of 4 have arrived")
  })
}

test "a marshal types in a missed time, takes it away, and has no buttons at another point" {
  play(() => {
    (relay, _) = run_relay()
    tab = open_desk(relay, relay.ford)
    tab.click("Type in Owls at Ford")
    tab.type("Time", "2027-03-01T05:35")
    tab.type("Seconds", "10")
    tab.click("Save time")
    expect tab.is_visible("That's before the race's start.")
    tab.type("Time", "2027-03-01T07:35")
    tab.type("Seconds", "10")
    tab.click("Save time")
    expect tab.texts(css("td .time-of-day"))[3] == "Mon 7:35:10 AM"

    tab.click("Change Owls at Ford")
    tab.type("Time", "")
    tab.click("Save time")
    expect tab.texts(css("td .time-of-day"))[3] == "No time"
    tab.visit(relay.page("/points/{relay.mill}"))
    expect tab.count(css("main button")) == 0
  })
}

test "a director's correction is stopped once if the marshal has changed the time meanwhile" {
  play(() => {
    (relay, teams) = run_relay()
    (mo, _) = relay.marshal("mo", relay.mill)
    tab = relay.director.open_tab(relay.page("/points/{relay.mill}"))
    tab.click("Correct Hares at Mill")
    tab.type("Time", "2027-03-01T06:58")
    tab.type("Seconds", "01")
    tab.type("Reason, which anyone can read", "Seen on video")
    mo.send(relay.amending(arrival(relay.mill, teams.hares), at("06:55:00"), at("06:56:00")))
    wait(2s)
    tab.click("Save time")
    expect tab.has_text(css("dialog"), "changed since") and tab.has_text(css("dialog"), "6:56:00")
    tab.click("Save time")
    expect tab.is_visible("Mon 6:58:01 AM") and tab.is_visible("Corrected: Seen on video")

    marshals = mo.open_tab(relay.page("/points/{relay.mill}"))
    expect marshals.is_visible("Change Owls at Mill")
      and not marshals.is_visible("Change Hares at Mill")
  })
}

test "a director who marshals a point can record that its runners left before the cutoff" {
  play(() => {
    (relay, (dee, dee_id)) = (new_relay(), invited("dee", :director))
    relay.director.send(Server.course.set_marshal(relay.id, relay.mill, dee_id, true))
    tab = dee.open_tab(relay.page("/points/{relay.mill}"))
    tab.click("Correct Send-off at Mill")
    tab.type("Time", "2027-03-01T06:58")
    tab.type("Seconds", "00")
    tab.type("Reason, which anyone can read", "They left early")
    tab.click("Save time")
    expect dee.send(Server.desk.get(relay.id, relay.mill)).send_off.time == at("06:58:00")
  })
}

test "each of a point's times has a button for each job that a person has there" {
  play(() => {
    (is_director, is_marshal) = (each(false, true), each(false, true))
    (relay, (dee, dee_id)) =
      (new_relay(), invited("dee", if is_director { :director } else { :member }))
    _ = relay.enter(1, "Otters")
    relay.director.send(Server.course.set_marshal(relay.id, relay.mill, dee_id, is_marshal))
    tab = dee.open_tab(relay.page("/points/{relay.mill}"))
    for title in ["Send-off at Mill", "Otters at Mill"] {
      expect tab.is_visible("Type in {title}") == is_marshal
      expect tab.is_visible("Correct {title}") == is_director
    }
  })
}

test "a marshal's open form says so if a director has corrected the time meanwhile" {
  play(() => {
    (relay, teams) = run_relay()
    tab = open_desk(relay, relay.ford)
    tab.click("Change Snails at Ford")
    tab.type("Seconds", "42")
    slot = arrival(relay.ford, teams.snails)
    relay.director.send(relay.correcting(slot, at("08:00:00"), at("08:01:00")))
    wait(2s)
    expect not tab.is_visible("Reason, which anyone can read")
    tab.click("Save time")
    expect tab.has_text(css("dialog"), "changed since")
    tab.click("Save time")
    expect tab.has_text(css("dialog"), "A director has corrected that time")
  })
}

test "a time in the hour that the clocks repeat stays in the right one of the two" {
  play(() => {
    // London's clocks went back at 01:00 UTC, so they read 01:30 an hour before this too.
    relay = new_relay()
    recorded = time.parse("2026-10-25T01:30:00Z") else panic("that's a time")
    details = relay.director.send(Server.races.get(relay.id)).details
    overnight = Edit.of(details, rows.RaceDetails { ..details, starts: recorded - 9h })
    _ = relay.director.send(Server.races.update(relay.id, overnight))
    relay.director.send(
      relay.correcting(arrival(relay.mill, relay.enter(1, "Owls")), none, recorded)
    )

    relay.director.open_tab("/", browser: "office").close()
    tab = open_blank_tab(browser: "office")
    tab.set_time_zone("Europe/London")
    tab.visit(relay.page("/points/{relay.mill}"))
    tab.click("Correct Owls at Mill")
    tab.type("Time", "2026-10-25T01:31")
    tab.type("Seconds", "05")
    tab.type("Reason, which anyone can read", "Misread")
    tab.click("Save time")
    expect relay.director.send(Server.desk.get(relay.id, relay.mill)).teams[0].arrival.time
      == recorded + 65s
  })
}

test "a marshal's form stays open while other arrivals move its row" {
  play(() => {
    (relay, teams) = run_relay()
    (fay, _) = relay.marshal("fay", relay.ford)
    tab = fay.open_tab(relay.page("/points/{relay.ford}"))
    tab.click("Change Snails at Ford")
    tab.type("Seconds", "42")
    fay.send(Server.times.record(relay.id, arrival(relay.ford, teams.owls), at("08:10:00")))
    fay.send(relay.amending(arrival(relay.ford, teams.otters), at("07:50:00"), at("08:20:00")))
    fay.send(relay.amending(arrival(relay.ford, teams.hares), at("07:55:00"), at("08:15:00")))
    wait(2s)
    expect tab.count(css("dialog:modal")) == 1
    tab.click("Save time")
    expect tab.texts(css("td .time-of-day"))[3] == "Mon 8:00:42 AM"
  })
}
