import test_tabs { css, open_tab }
import server/scenarios
import ./fixtures { run_relay }
import ./main { play }
import ./people { invited }
import ./desk

with scenarios, test_tabs

test "a team's screen shows how its time adds up" {
  play(() => {
    (relay, _) = run_relay()
    tab = open_tab(relay.page(""))
    tab.click("Otters")
    expect tab.texts(css(".stats dd"))
      == ["2nd", "7:30 behind", "2:52:30", "3 of 3 legs", "2:40:00", "2nd, at Harbor", "+12:30"]
    expect tab.texts(css(".started > *")) == [
      "Mon 6:00:00 AM", "Race start", "Mon 7:00:00 AM", "Group send-off", "Mon 7:50:00 AM",
      "Teammate's arrival",
    ]
    expect tab.texts(css(".arrived")) == ["Mon 7:12:30 AM", "Mon 7:50:00 AM", "Mon 8:40:00 AM"]
    expect tab.texts(css(".own-time")) == ["1:12:30", "0:50:00", "0:50:00"]
    expect tab.texts(css("td .deficit")) == ["+12:30"]
    expect tab.count(css("main button")) == 0

    // The axis is 160 minutes long. The second leg is minutes 60 to 110, and the overlap 60 to
    // 72.5.
    expect tab.attribute(css("[data-leg='2'] .run"), "style") == "left: 37.5%; width: 31.25%;"
    expect tab.attribute(css(".overlap"), "style") == "left: 37.5%; width: 7.81%;"
  })
}

test "a missing time leaves the legs on both sides of it untimed" {
  play(() => {
    (relay, teams) = run_relay()
    tab = open_tab(relay.page("/team/{teams.owls}"))
    expect tab.texts(css(".stats dd"))[..4]
      == ["Incomplete", "No time at Ford", "0:45:00", "1 of 3 legs"]
    expect tab.texts(css(".own-time")) == ["0:45:00", "–", "–"]
  })
}

test "a captain names their runners, whom the marshals then see" {
  play(() => {
    (cat, cat_id) = invited("cat")
    (relay, teams) = run_relay(otters_captain: cat_id)
    tab = cat.open_tab(relay.page("/team/{teams.hares}"))
    expect not tab.is_visible("Name the runners")
    tab.visit(relay.page("/team/{teams.otters}"))
    tab.click("Name the runners")
    tab.type("Leg 2, to Ford", "Bea")
    tab.click("Save")
    expect tab.texts(css(".runner strong")) == ["Runner 1", "Bea", "Runner 3"]
    expect cat.send(Server.desk.get(relay.id, relay.ford)).teams[0].runner == "Bea"
  })
}
