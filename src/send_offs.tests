// A send-off that nobody recorded is a missing time.
import calls { ExportCall, Seen }
import test_tabs { becomes_true, css, open_tab, role, wait }
import server/scenarios { anonymous }
import ./closing
import ./fixtures { Duel, Relay, arrival, at, mark, new_relay, run_duel, send_off }
import ./main { play }
import ./review
import ./rows { Mark, Slot }
import ./times

with scenarios

test "a team that missed the cutoff is incomplete until the send-off is recorded" {
  play(() => {
    Duel { relay, mo, .. } = run_duel()
    expect relay.results() == ["1 Hares 2:45:00 +0:00", "Otters incomplete"]
    expect relay.results(through: 1) == ["1 Hares 55:00 +0:00", "2 Otters 1:12:30 +0:00"]
    expect anonymous().get("/results/{relay.id}").body.lines()[1..] == [
      "1,2,Hares,2:45:00,0:00:00,,0:55:00,,1:00:00,,0:50:00",
      "Incomplete,1,Otters,,,,1:12:30,,,,0:50:00",
    ]

    mo.send(Server.times.record(relay.id, send_off(relay.mill), at("07:00:00")))
    expect relay.results() == ["1 Hares 2:45:00 +0:00", "2 Otters 2:52:30 +12:30"]
  })
}

test "a team that arrives on the cutoff needs no send-off, and one that's a second later does" {
  play(() => {
    Duel { relay, otters, mo, .. } = run_duel()
    slot = arrival(relay.mill, otters)
    mo.send(relay.amending(slot, at("07:12:30"), at("07:00:00")))
    expect relay.results() == ["1 Otters 2:40:00 +0:00", "2 Hares 2:45:00 +0:00"]
    mo.send(relay.amending(slot, at("07:00:00"), at("07:00:01")))
    expect relay.results() == ["1 Hares 2:45:00 +0:00", "Otters incomplete"]
  })
}

test "the screens say which send-off is missing" with test_tabs {
  play(() => {
    Duel { relay, mo, .. } = run_duel()
    tab = open_tab(relay.page(""))
    expect tab.texts(css(".team-status")) == ["Incomplete · No send-off recorded at Mill"]
    expect tab.texts(css(".owed")) == ["None", "Not known yet"]
    tab.click("Otters")
    expect tab.texts(css(".own-time")) == ["1:12:30", "–", "0:50:00"]
    expect tab.texts(css(".started > *"))[2] == "No send-off recorded"

    desk = mo.open_tab(relay.page("/points/{relay.mill}"))
    expect desk.texts(css(".send-off strong")) == ["No send-off is recorded"]
  })
}

test "making the results final doesn't excuse a missing send-off" {
  play(() => {
    relay = run_duel().relay
    expect relay.director.send(Server.closing.readiness(relay.id)).incomplete == 1
    relay.director.send(relay.finalizing())
    expect relay.results() == ["1 Hares 2:45:00 +0:00", "Otters incomplete"]
  })
}

// ## Nobody was sent off

fn amending(relay: Relay, slot: Slot, seen: Mark?, to: Mark?) -> ExportCall<()> {
  Server.times.amend(relay.id, slot, Seen.of(seen), to)
}

test "if nobody was sent off, a late team is complete until that record is taken away" {
  play(() => {
    Duel { relay, mo, .. } = run_duel()
    slot = send_off(relay.mill)
    mo.send(amending(relay, slot, none, :nobody_sent_off))
    expect relay.results() == ["1 Otters 2:40:00 +0:00", "2 Hares 2:45:00 +0:00"]
    expect relay.problems().is_empty()
    expect mo.send(Server.times.record(relay.id, slot, at("07:00:00"))) fails e
      and e.message == `Send-off at Mill is on record as "Nobody was sent off", which stands.`
    expect mo.send(amending(relay, slot, none, mark("07:00:00"))) fails e
      and e.code == "changed_elsewhere"

    mo.send(amending(relay, slot, :nobody_sent_off, none))
    expect relay.results() == ["1 Hares 2:45:00 +0:00", "Otters incomplete"]
    expect relay.director.send(Server.review.log(relay.id))[..2].map(it => (it.was, it.mark))
      == [(some(:nobody_sent_off), none), (none, some(:nobody_sent_off))]
  })
}

test "a marshal says that nobody was sent off only at their own handoff, from its cutoff on" {
  play(() => {
    relay = new_relay()
    ((mo, _), (fay, _)) = (relay.marshal("mo", relay.mill), relay.marshal("fay", relay.ford))
    expect fay.send(amending(relay, send_off(relay.mill), none, :nobody_sent_off)) fails e
      and e.kind is :forbidden
    otters = arrival(relay.mill, relay.enter(1, "Otters"))
    expect mo.send(amending(relay, otters, none, :nobody_sent_off)) fails e
      and e.message == "That's an arrival, and not a send-off."

    // A scene begins after Mill's cutoff, so this uses Ford's, at 09:30.
    saying = amending(relay, send_off(relay.ford), none, :nobody_sent_off)
    scenarios.wait(at("09:29:00") - Clock.now())
    expect fay.send(saying) fails e and e.message == "The cutoff hasn't come yet."
    scenarios.wait(1m)
    fay.send(saying)
  })
}

test "a director says so even before the cutoff, and a marshal can't then change it" {
  play(() => {
    relay = new_relay()
    (slot, (fay, _)) = (send_off(relay.ford), relay.marshal("fay", relay.ford))
    relay.director.send(
      Server.times.correct(relay.id, slot, Seen.of(none), :nobody_sent_off, "Fog")
    )
    expect fay.send(amending(relay, slot, :nobody_sent_off, none)) fails e and e.kind is :forbidden
    expect relay.director.send(
      Server.times.correct(relay.id, send_off(relay.harbor), Seen.of(none), :nobody_sent_off, "Fog")
    ) fails e and e.message == "Nobody is sent off from the finish."
  })
}

test "a marshal says so at the desk, anyone sees it, and they mend it or take it away"
    with test_tabs {
  play(() => {
    Duel { relay, mo, .. } = run_duel()
    (desk, visitor) = (mo.open_tab(relay.page("/points/{relay.mill}")), open_tab(relay.page("")))
    desk.click(role(:button, "Nobody was sent off"))
    expect desk.texts(css(".send-off strong")) == ["Nobody was sent off"]
    expect desk.texts(css(".send-off-record .time-of-day")) == ["Nobody was sent off"]
    expect desk.count(css(".send-off button:disabled")) == 2
    expect becomes_true(5s, () => visitor.texts(css(".team a")) == ["Otters", "Hares"])
    expect visitor.texts(css(".course-strip small"))[1] == "Nobody was sent off"
    expect visitor.texts(css(".owed")) == ["None", "None"]

    desk.click("Change Send-off at Mill")
    desk.click(role(:checkbox, "Nobody was sent off"))
    is_mended = each(false, true)
    if is_mended { desk.type("Time", "2027-03-01T07:00") }
    desk.click("Save time")
    expect relay.results()[1]
      == if is_mended { "2 Otters 2:52:30 +12:30" } else { "Otters incomplete" }
  })
}

test "the desk offers it only once the cutoff has come" with test_tabs {
  play(() => {
    relay = new_relay()
    (fay, _) = relay.marshal("fay", relay.ford)
    scenarios.wait(at("09:29:57") - Clock.now())
    desk = fay.open_tab(relay.page("/points/{relay.ford}"))
    expect desk.is_disabled("Nobody was sent off")
    wait(4s)
    expect desk.is_enabled("Nobody was sent off")
  })
}

test "a director says so from the review" with test_tabs {
  play(() => {
    office = run_duel().relay.director.open_tab("/")
    office.click("Dale Relay")
    office.click("Review")
    office.click("Correct Send-off at Mill")
    office.click("Nobody was sent off")
    office.type("Reason, which anyone can read", "Mo says so")
    office.click("Save time")
    expect office.is_visible("Nothing looks wrong.")
    expect office.texts(css(".change > *"))[..2] == ["Nobody was sent off", "Corrected: Mo says so"]
  })
}

test "a captain queries a send-off to say that there was none, and then queries that"
    with test_tabs {
  play(() => {
    Duel { relay, otters, mo, .. } = run_duel()
    mo.send(Server.times.record(relay.id, send_off(relay.mill), at("07:00:00")))
    phone = mo.open_tab(relay.page("/team/{otters}"))
    phone.click("Query a time")
    phone.type("Which time?", "Otters at Mill: Mon 7:12:30 AM")
    expect not phone.is_visible("Nobody was sent off")
    phone.type("Which time?", "Send-off at Mill: Mon 7:00:00 AM")
    phone.click("Nobody was sent off")
    phone.type("What happened?", "We all waited")
    phone.click("Send query")

    office = relay.director.open_tab(relay.page("/queries"))
    expect office.texts(css(".query-times dd")) == ["Mon 7:00:00 AM", "Nobody was sent off"]
    office.click("Answer Otters on Send-off at Mill")
    office.type("Reply to the captain", "So you did")
    office.click("Correct the time")
    expect relay.results()[0] == "1 Otters 2:40:00 +0:00"

    phone.visit(relay.page("/team/{otters}"))
    phone.click("Query a time")
    phone.type("Which time?", "Send-off at Mill: Nobody was sent off")
    phone.type("What happened?", "I was wrong")
    phone.click("Send query")
    expect phone.texts(css(".query-times dd"))[0] == "Nobody was sent off"
  })
}
