import calls { Edit, Seen }
import test_tabs { css }
import server/scenarios
import ./fixtures { arrival, at, point, run_relay, send_off }
import ./main { play }
import ./races
import ./times
import ./course

with scenarios

test "a director fills in a missed time from the review, and the log has it" with test_tabs {
  play(() => {
    (relay, teams) = run_relay()
    relay.director.send(
      relay.correcting(arrival(relay.mill, teams.hares), at("06:55:00"), at("06:56:00"))
    )
    scenarios.wait(24h)
    tab = relay.director.open_tab(relay.page("/review"))
    expect tab.texts(css(".problems strong")) == ["Owls at Ford"]
    tab.click("Correct Owls at Ford")
    expect tab.value("Time") == "2027-03-01T07:50"  // That's yesterday, when the race was run.
    tab.type("Time", "2027-03-01T07:35")
    tab.type("Seconds", "10")
    tab.type("Reason, which anyone can read", "From a photo")
    tab.click("Save time")
    expect tab.is_visible("Nothing looks wrong.") and tab.count(css("tbody tr")) == 14
    expect tab.texts(css(".change > *"))[..5] == [
      "Mon 7:35:10 AM",
      "Corrected: From a photo",
      "Mon 6:56:00 AM",
      "Was Mon 6:55:00 AM",
      "Corrected: From the paper sheet",
    ]
    expect tab.texts(css("tbody td:nth-child(3)"))[..3] == ["Admin", "Admin", "rover"]
  })
}

test "a send-off that wasn't recorded is pointed out, and so is the leg that can't have waited" {
  play(() => {
    (relay, _) = run_relay()
    relay.director.send(relay.correcting(send_off(relay.mill), at("07:00:00"), none))
    expect relay.problems() == ["Send-off at Mill: no_send_off", "Owls at Ford: missed_arrival"]
    relay.director.send(
      Server.times.correct(relay.id, send_off(relay.mill), Seen.of(none), :nobody_sent_off, "Asked")
    )
    expect relay.problems() == ["Snails at Ford: ends_before_start", "Owls at Ford: missed_arrival"]
  })
}

test "a team that misses a cutoff at the finish leaves no send-off to record" {
  play(() => {
    (relay, _) = run_relay()
    harbor = copy relay.director.send(Server.races.get(relay.id)).points[2].details
    closes = Edit.of(harbor, point("Harbor", 30, at("08:00:00")))
    _ = relay.director.send(Server.course.edit_point(relay.id, relay.harbor, closes))
    expect relay.problems() == ["Owls at Ford: missed_arrival"]
  })
}
