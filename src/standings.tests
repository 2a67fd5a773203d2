import test_tabs { becomes_true, css, open_tab, wait }
import server/scenarios
import ./fixtures {
  WaveRelay, set_clock, arrival, at, new_wave_relay, new_relay, run_relay, run_wave_relay, send_off,
}
import ./main { play }

with scenarios, test_tabs

test "a visitor sees the true order, with each deficit and the order on the road" {
  play(() => {
    (relay, _) = run_relay()
    tab = open_tab(relay.page(""))
    expect tab.texts(css(".team a")) == ["Hares", "Otters", "Snails", "Owls"]
    expect tab.texts(css(".place")) == ["1", "2", "3", "4"]
    expect tab.texts(css(".true-time strong")) == ["2:45:00", "2:52:30", "4:05:00", "0:45:00"]
    expect tab.texts(css(".true-time small")) == ["", "+7:30", "+1:20:00", "after 1 of 3"]
    expect tab.texts(css(".owed")) == ["None", "+12:30", "+1:10:00", "None"]
    expect tab.texts(css(".road span"))
      == ["3rd · 2:45:00", "2nd · 2:40:00", "4th · 2:55:00", "1st · 2:30:00"]
    expect tab.texts(css(".road small"))[1] == "Harbor"
    expect tab.texts(css(".team-status")) == ["Incomplete · No time at Ford"]
    expect tab.texts(css(".course-strip small")) == [
      "10 km · 4 of 4 in", "Sent off Mon 7:00 AM", "22.5 km · 3 of 4 in", "Cutoff Mon 9:30 AM",
      "30 km · 4 of 4 in", "Finish",
    ]
  })
}

test "the standings after a leg count only the legs so far" {
  play(() => {
    (relay, _) = run_relay()
    tab = open_tab(relay.page(""))
    tab.type("Legs counted", "After leg 1, at Mill")
    expect tab.texts(css(".team a")) == ["Owls", "Hares", "Otters", "Snails"]
    expect tab.texts(css(".true-time strong")) == ["0:45:00", "0:55:00", "1:12:30", "2:10:00"]
    expect tab.texts(css(".owed")) == ["None", "None", "None", "None"]
    expect tab.count(css(".team-status")) == 0
  })
}

test "an open screen follows a missing time being filled in, wrongly and then rightly" {
  play(() => {
    (relay, teams) = run_relay()
    (tab, slot) = (open_tab(relay.page("")), arrival(relay.ford, teams.owls))
    relay.director.send(relay.correcting(slot, none, at("08:35:00")))
    expect becomes_true(5s, () => tab.is_visible("Incomplete · Times conflict at Harbor"))
    expect tab.texts(css(".team a"))[3] == "Owls"

    relay.director.send(relay.correcting(slot, at("08:35:00"), at("07:35:00")))
    expect becomes_true(5s, () => tab.texts(css(".team a"))[0] == "Owls")
    expect tab.texts(css(".true-time strong"))[0] == "2:30:00"
  })
}

test "before any time is recorded, nobody has a place" {
  play(() => {
    relay = new_relay()
    tab = open_tab(relay.page("?through=-4"))
    expect tab.is_visible("No teams have been entered yet.")
    _ = relay.enter(1, "Otters")
    expect becomes_true(5s, () => tab.texts(css(".place")) == ["–"])
  })
}

test "the chart joins each team's row on the road to its true row" {
  play(() => {
    tab = open_tab(run_relay().0.page(""))
    expect tab.texts(css(".on-road li")) == ["Owls", "Otters", "Hares", "Snails"]
    expect tab.texts(css(".in-truth li")) == ["Hares", "Otters", "Snails", "Owls"]

    // Row n, counting from 0, is at a height of 2n + 1.
    lines = [1, 2, 3, 4].map(n => {
      line = css(".order-chart line:nth-of-type({n})")
      ["y1", "y2", "class"].filter_map(name => tab.attribute(line, name)).join(" ")
    })

    expect lines.map(line => Text(line.trim())) == ["5 1", "3 3 owes", "7 5 owes", "1 7 unsure"]
  })
}

test "while a sent-off team's runner is still out, its deficit is shown as unfinished" {
  play(() => {
    (relay, teams) = run_relay()
    relay.director.send(relay.correcting(send_off(relay.ford), none, at("07:54:00")))
    relay.director.send(relay.correcting(arrival(relay.ford, teams.snails), at("08:00:00"), none))
    tab = open_tab(relay.page(""))

    // The Hares' last runner now left a minute before their teammate arrived.
    expect tab.texts(css(".team a")) == ["Hares", "Otters", "Owls", "Snails"]
    expect tab.texts(css(".true-time strong"))[..2] == ["2:46:00", "2:52:30"]
    expect tab.texts(css(".owed > *"))
      == ["+1:00", "+12:30", "Not known yet", "+1:10:00", "and counting"]
    expect tab.attribute(css(".course-strip li:nth-child(2) .track > span"), "style")
      == "width: 50%;"

    tab.click("Snails")
    expect tab.texts(css(".started small"))
      == ["Race start", "Group send-off", "Group send-off, presumably"]
    expect tab.texts(css(".own-time")) == ["2:10:00", "–", "1:01:00"]
  })
}

test "a team is only said to be behind a leader who has times for the same legs" {
  play(() => {
    (relay, _) = run_relay()
    gaps = relay.director.send(Server.standings.get(relay.id, none)).teams.map(team => team.behind)
    expect gaps == [some(0), some(450), some(4800), none]
  })
}

// ## Waves

test "a visitor sees the waves, each team's own, and the order on the road by the time of day" {
  play(() => {
    tab = open_tab(run_wave_relay().relay.page(""))
    expect tab.texts(css(".waves li")) == ["Waves:", "Main Mon 6:00:00 AM", "Fast Mon 6:30:00 AM"]
    expect tab.texts(css(".team a")) == ["Hares", "Owls", "Otters"]
    expect tab.texts(css(".team .wave")) == ["Fast · 6:30 AM", "Fast · 6:30 AM", "Main · 6:00 AM"]
    expect tab.texts(css(".true-time strong")) == ["2:45:00", "2:47:00", "3:10:00"]
    expect tab.texts(css(".owed")) == ["None", "+12:00", "None"]
    expect tab.texts(css(".road span"))
      == ["3rd · 9:15:00 AM", "1st · 9:05:00 AM", "2nd · 9:10:00 AM"]
    expect tab.texts(css(".on-road li")) == ["Owls", "Otters", "Hares"]

    tab.click("Owls")
    expect tab.is_visible("Wave: Fast · Mon 6:30:00 AM")
    expect tab.texts(css(".stats dd"))[4..] == ["9:05:00 AM", "1st, at Harbor", "+12:00"]
    expect tab.texts(css(".started > *"))[..4]
      == ["Mon 6:30:00 AM", "Wave start", "Mon 7:30:00 AM", "Group send-off"]
    expect tab.texts(css(".own-time")) == ["1:12:00", "0:55:00", "0:40:00"]
  })
}

test "the standings can be narrowed to one wave, and keep their overall places" {
  play(() => {
    relay = run_wave_relay().relay
    _ = relay.director.send(relay.adding_wave("Late", "07:00:00"))
    tab = open_tab(relay.page(""))
    tab.type("Wave", "Main")
    expect tab.texts(css(".team a")) == ["Otters"] and tab.texts(css(".place")) == ["3"]
    tab.type("Wave", "Fast")
    tab.type("Legs counted", "After leg 1, at Mill")
    expect tab.texts(css(".team a")) == ["Hares", "Owls"] and tab.texts(css(".place")) == ["1", "3"]
    tab.type("Wave", "Late")
    expect tab.is_visible("No teams are in this wave.")
    tab.visit(relay.page("?wave=gone"))
    expect tab.texts(css(".place")) == ["1", "2", "3"]
  })
}

// ## Teams that are still running

test "a team is out on a leg until a later point has seen it, or the race is final" {
  play(() => {
    scenarios.wait(20m)
    WaveRelay { relay, otters, hares, rover, .. } = new_wave_relay()
    tab = open_tab(relay.page(""))
    expect tab.texts(css(".team-status"))[0] == "Incomplete · Out on leg 1"
    relay.record(rover, otters, ["07:10:00", "", ""])
    expect becomes_true(5s, () => tab.texts(css(".team-status"))[0] == "Incomplete · Out on leg 2")
    tab.click("Otters")
    expect tab.texts(css(".stats dd"))[..2] == ["Incomplete", "Out on leg 2"]

    relay.record(rover, otters, ["", "", "09:10:00"])
    relay.record(rover, hares, ["07:42:00", "", ""])
    tab.visit(relay.page(each("", "?through=2")))
    expect tab.texts(css(".team-status")) == [
      "Incomplete · No time at Ford",
      "Incomplete · No send-off recorded at Mill",
      "Incomplete · Out on leg 1",
    ]

    relay.director.send(relay.finalizing())
    expect becomes_true(
      5s,
      () => tab.texts(css(".team-status"))[2] == "Incomplete · No time at Mill",
    )
  })
}

test "a team is said to start at its wave's time, until that comes" {
  play(() => {
    set_clock("06:10:00")
    relay = new_wave_relay().relay
    tab = open_tab(relay.page(""))
    expect tab.texts(css(".team-status"))[..2]
      == ["Incomplete · Out on leg 1", "Incomplete · Starts at 6:30 AM"]
    tab.click("Hares")
    expect tab.texts(css(".stats dd"))[..2] == ["Incomplete", "Starts at 6:30 AM"]

    _ = relay.director.send(relay.moving_wave("Fast", "06:11:10"))
    tab.click("Standings")
    wait(at("06:11:09") - Clock.now())
    expect tab.texts(css(".team-status"))[1] == "Incomplete · Starts at 6:11:10 AM"
    wait(2s)
    expect tab.texts(css(".team-status"))[1] == "Incomplete · Out on leg 1"
  })
}
