// A send-off that nobody recorded is a missing time.
import calls { Seen }
import test_tabs { css, open_tab }
import server/scenarios { anonymous }
import ./closing
import ./fixtures { Duel, arrival, at, run_duel, send_off }
import ./main { play }
import ./times

with scenarios

test "a team that missed the cutoff is incomplete until the send-off is recorded" {
  play(() => {
    Duel { relay, mo, .. } = run_duel()
    expect relay.results() == ["1 Hares 2:45:00 +0:00", "Otters incomplete"]
    expect relay.results(through: 1) == ["1 Hares 55:00 +0:00", "2 Otters 1:12:30 +0:00"]
    expect anonymous().get("/results/{relay.id}").body.lines()[1..] == [
      "1,2,Hares,2:45:00,0:00:00,,0:55:00,,1:00:00,,0:50:00",
      "Incomplete,1,Otters,,,,1:12:30,,,,0:50:00",
    ]

    mo.send(Server.times.record(relay.id, send_off(relay.mill), at("07:00:00")))
    expect relay.results() == ["1 Hares 2:45:00 +0:00", "2 Otters 2:52:30 +12:30"]
  })
}

test "a team that arrives on the cutoff needs no send-off, and one that's a second later does" {
  play(() => {
    Duel { relay, otters, mo, .. } = run_duel()
    slot = arrival(relay.mill, otters)
    mo.send(relay.amending(slot, at("07:12:30"), at("07:00:00")))
    expect relay.results() == ["1 Otters 2:40:00 +0:00", "2 Hares 2:45:00 +0:00"]
    mo.send(relay.amending(slot, at("07:00:00"), at("07:00:01")))
    expect relay.results() == ["1 Hares 2:45:00 +0:00", "Otters incomplete"]
  })
}

test "the screens say which send-off is missing" with test_tabs {
  play(() => {
    Duel { relay, mo, .. } = run_duel()
    tab = open_tab(relay.page(""))
    expect tab.texts(css(".team-status")) == ["Incomplete · No send-off recorded at Mill"]
    expect tab.texts(css(".owed")) == ["None", "Not known yet"]
    tab.click("Otters")
    expect tab.texts(css(".own-time")) == ["1:12:30", "–", "0:50:00"]
    expect tab.texts(css(".started > *"))[2] == "No send-off recorded"

    desk = mo.open_tab(relay.page("/points/{relay.mill}"))
    expect desk.texts(css(".send-off strong")) == ["No send-off is recorded"]
  })
}

test "making the results final doesn't excuse a missing send-off" {
  play(() => {
    relay = run_duel().relay
    ready = relay.director.send(Server.closing.readiness(relay.id))
    relay.director.send(Server.closing.make_final(relay.id, Seen.of(ready)))
    expect ready.incomplete == 1
    expect relay.results() == ["1 Hares 2:45:00 +0:00", "Otters incomplete"]
  })
}
