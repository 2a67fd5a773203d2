import calls { Seen }
import test_tabs { becomes_true, css }
import server/scenarios { TestClient, anonymous }
import server/two_worlds
import ./fixtures { Relay, Teams, arrival, at, at_once, mark, new_relay, run_relay, send_off }
import ./main { play }
import ./people { invited }
import ./review
import ./shown_query { QueriedTime }
import ./splits
import ./standings
import ./teams
import ./times

with scenarios

// Cat captains the Otters, and has queried their arrival at Mill.
pub fn queried_relay() -> (Relay, Teams, TestClient, QueryId) {
  (cat, cat_id) = invited("cat")
  (relay, teams) = run_relay(otters_captain: cat_id)
  slot = arrival(relay.mill, teams.otters)
  cat.send(Server.queries.raise(relay.id, teams.otters, slot, mark("07:02:30"), "Misread"))
  id = copy cat.send(Server.queries.list(relay.id))[0].id
  (relay, teams, cat, id)
}

pub fn times_of(asked: ShownQuery) -> QueriedTime {
  :time(queried) = asked.topic else panic("it's about a time")
  queried
}

fn on_record() -> Seen<Mark?> { Seen.of(some(mark("07:12:30"))) }

test "a captain queries only their own arrivals and the send-offs, once each" {
  play(() => {
    (relay, teams, cat, _) = queried_relay()
    (ours, theirs) = (arrival(relay.mill, teams.otters), arrival(relay.mill, teams.hares))
    for team_id in [copy teams.otters, copy teams.hares] {
      expect cat.send(Server.queries.raise(relay.id, team_id, theirs, none, "Too quick")) fails e
        and e.kind is :forbidden
    }

    expect relay.director.send(
      Server.queries.raise(relay.id, teams.otters, ours, none, "Hm")
    ) fails e and e.kind is :forbidden
    expect cat.send(Server.queries.raise(relay.id, teams.otters, ours, none, "Again")) fails e
      and e.message == "Your team already has an open query about that time."
    cat.send(
      Server.queries.raise(relay.id, teams.otters, send_off(relay.mill), none, "It was later")
    )
    expect cat.send(Server.queries.list(relay.id)).map(it => it.title)
      == ["Send-off at Mill", "Otters at Mill"]
  })
}

test "only a director answers, and then the query can't be withdrawn or answered again" {
  play(() => {
    (relay, _, cat, id) = queried_relay()
    declining = Server.queries.answer(id, on_record(), :stands, "The video agrees")
    expect cat.send(declining) fails e and e.kind is :forbidden
    expect relay.director.send(Server.queries.withdraw(id)) fails e and e.kind is :forbidden
    relay.director.send(declining)
    expect cat.send(Server.queries.withdraw(id)) fails e
      and e.message.contains("already been answered")
    expect relay.director.send(declining) fails e and e.message.contains("already been answered")
    expect times_of(cat.send(Server.queries.list(relay.id))[0]).time_now == mark("07:12:30")
  })
}

test "an answer has to go by the time that's on record now" {
  play(() => {
    (relay, teams, _, id) = queried_relay()
    (slot, mended) = (arrival(relay.mill, teams.otters), at("07:02:30"))
    expect relay.director.send(
      Server.queries.answer(id, on_record(), :corrected(mark("07:12:30")), "Yes")
    ) fails e and e.message == "That wouldn't change anything."
    relay.director.send(relay.correcting(slot, at("07:12:30"), mended))
    expect relay.director.send(Server.queries.answer(id, on_record(), :stands, "No")) fails e
      and e.code == "changed_elsewhere"
    relay.director.send(
      Server.queries.answer(id, Seen.of(some(Mark.time(mended))), :corrected(:time(mended)), "Done")
    )
  })
}

test "a marshal's mend is out of their hands once a director has answered that it's the correction" {
  play(() => {
    (relay, teams, cat, id) = queried_relay()
    (mo, _) = relay.marshal("mo", relay.mill)
    (slot, mended) = (arrival(relay.mill, teams.otters), at("06:55:00"))
    mo.send(relay.amending(slot, at("07:12:30"), mended))
    typed = mended + each(0s, 400ms)
    relay.director.send(
      Server.queries.answer(id, Seen.of(some(Mark.time(mended))), :corrected(:time(typed)), "Yes")
    )
    expect mo.send(relay.amending(slot, mended, each(some(at("07:06:40")), none))) fails e
      and e.message == "A director has corrected that time, so only a director can change it."

    shown = copy cat.send(Server.queries.list(relay.id))[0]
    expect shown.answer?.verdict == some(:corrected(:time(mended)))
      and times_of(shown).time_now == :time(mended)
    expect relay.director.send(Server.review.log(relay.id))[..2].map(it => (it.author, it.mark))
      == [("Admin", some(:time(mended))), ("mo", some(:time(mended)))]
  })
}

test "a director's own reason for a correction outlasts their answer to the query" {
  play(() => {
    (relay, teams, _, id) = queried_relay()
    mended = at("07:02:30")
    relay.director.send(relay.correcting(arrival(relay.mill, teams.otters), at("07:12:30"), mended))
    relay.director.send(
      Server.queries.answer(id, Seen.of(some(Mark.time(mended))), :corrected(:time(mended)), "Yes")
    )
    expect relay.director.send(Server.review.log(relay.id))[0].correction == "From the paper sheet"
  })
}

data QueriedTap { relay: Relay, otters: Text, mo: TestClient, cat: TestClient, id: QueryId }

// The race's only time is Mo's tap for the Otters at Mill, at 06:55:00, which Cat has queried.
fn queried_tap() -> QueriedTap {
  (relay, (cat, cat_id)) = (new_relay(), invited("cat"))
  (otters, (mo, _)) = (relay.enter(1, "Otters", cat_id), relay.marshal("mo", relay.mill))
  slot = arrival(relay.mill, otters)
  mo.send(Server.times.record(relay.id, slot, at("06:55:00")))
  cat.send(Server.queries.raise(relay.id, otters, slot, none, "Misread"))
  id = copy cat.send(Server.queries.list(relay.id))[0].id
  QueriedTap { relay, otters, mo, cat, id }
}

test "an answer adds nothing to a time that a director has already corrected to it and confirmed" {
  play(() => {
    QueriedTap { relay, otters, cat, id, .. } = queried_tap()
    (slot, director, right) = (arrival(relay.mill, otters), copy relay.director, mark("06:52:00"))
    director.send(
      Server.times.correct(relay.id, slot, Seen.of(some(mark("06:55:00"))), right, "Photo")
    )
    director.send(relay.confirming(slot, at("06:52:00")))
    director.send(Server.queries.answer(id, Seen.of(some(right)), :corrected(right), "Done"))

    expect cat.send(Server.queries.list(relay.id))[0].answer?.verdict == some(:corrected(right))
    leg = copy cat.send(Server.splits.get(relay.id, otters)).splits[0]
    expect leg.arrival.is_confirmed and leg.arrival.correction == "Photo"
    expect leg.arrival_history.size == 3 and director.send(Server.review.log(relay.id)).size == 3
  })
}

test "an answer can take a time away, and the review lists it if a marshal puts one back" {
  play(() => {
    QueriedTap { relay, otters, mo, cat, id } = queried_tap()
    relay.director.send(
      Server.queries.answer(id, Seen.of(some(mark("06:55:00"))), :corrected(none), "Wrong team")
    )
    line = copy cat.send(Server.splits.get(relay.id, otters)).splits[0].arrival_history[1]
    expect line.act is :taken_by_director and line.reason == "After a captain's query"

    mo.send(relay.amending(arrival(relay.mill, otters), none, at("06:56:00")))
    expect relay.problems() == ["Otters at Mill: put_back"]
  })
}

test "if a query is withdrawn as it's answered, the time is corrected only if the answer wins" {
  play(() => {
    simulate(only: [], () => {
      (relay, _, cat, id) = queried_relay()
      upholding = Server.queries.answer(id, on_record(), :corrected(mark("07:02:30")), "Agreed")
      statuses = at_once(relay.director, upholding, cat, Server.queries.withdraw(id))
      saved = statuses.map(it => it == 200)
      leader = copy cat.send(Server.standings.get(relay.id, none)).teams[0]
      expect saved[0] != saved[1] and leader.name == if saved[0] { "Otters" } else { "Hares" }
    })
  })
}

test "if a marshal changes a time as it's upheld, just one of the two is saved" {
  play(() => {
    simulate(only: [], () => {
      (relay, teams, cat, id) = queried_relay()
      (mo, _) = relay.marshal("mo", relay.mill)
      (slot, mended, later) = (arrival(relay.mill, teams.otters), at("06:55:00"), at("07:06:40"))
      mo.send(relay.amending(slot, at("07:12:30"), mended))
      upholding = Server.queries.answer(
        id,
        Seen.of(some(Mark.time(mended))),
        :corrected(:time(mended)),
        "Agreed",
      )
      statuses = at_once(relay.director, upholding, mo, relay.amending(slot, mended, later))
      saved = statuses.map(it => it == 200)
      shown = copy cat.send(Server.queries.list(relay.id))[0]
      expect saved[0] != saved[1] and (shown.answer is not none) == saved[0]
      expect times_of(shown).time_now == :time(if saved[0] { mended } else { later })
    })
  })
}

test "a team's queries go to its next captain" {
  play(() => {
    ((relay, teams, cat, id), (kim, kim_id)) = (queried_relay(), invited("kim"))
    details = copy relay.director.send(Server.teams.list(relay.id))[0].details
    handed_over = calls.Edit.of(details, rows.TeamDetails { ..details, captain_id: kim_id })
    _ = relay.director.send(Server.teams.update(relay.id, teams.otters, handed_over))
    expect cat.send(Server.queries.list(relay.id)).is_empty()
    expect cat.send(Server.queries.withdraw(id)) fails e and e.kind is :forbidden
    kim.send(Server.queries.withdraw(id))
  })
}

test "a rival captain, a marshal and a visitor can't tell that a query was raised" {
  set_time_limit(5m)
  two_worlds.run(play, worlds => {
    ((cat, cat_id), (rival, rival_id)) = (invited("cat"), invited("rival"))
    relay = new_relay()
    (otters, hares) = (relay.enter(1, "Otters", cat_id), relay.enter(2, "Hares", rival_id))
    (mo, _) = relay.marshal("mo", relay.mill)
    slot = send_off(relay.mill)
    mo.send(Server.times.record(relay.id, slot, at("07:00:00")))
    _ = worlds.secretly(owner: cat, outsiders: [copy rival, mo, anonymous()], () => {
      cat.post_call(Server.queries.raise(relay.id, otters, slot, none, "It was later"))
    })

    _ = rival.post_call(Server.queries.raise(relay.id, hares, slot, none, "We think so too"))
    _ = rival.post_call(Server.queries.raise(relay.id, otters, slot, none, "Not ours"))
  })
}

// The correction is public, and so is its fixed reason.
test "outsiders can't tell what a query or its answer said, even if it led to a correction" {
  set_time_limit(5m)
  two_worlds.run(play, worlds => {
    ((cat, cat_id), (rival, rival_id)) = (invited("cat"), invited("rival"))
    relay = new_relay()
    (otters, _) = (relay.enter(1, "Otters", cat_id), relay.enter(2, "Hares", rival_id))
    (mo, _) = relay.marshal("mo", relay.mill)
    mo.send(Server.times.record(relay.id, arrival(relay.mill, otters), at("07:12:30")))
    _ = worlds.secretly_either(
      owner: cat,
      outsiders: [rival, mo, anonymous()],
      () => raise_and_uphold(relay, cat, otters, at("07:01:00"), "Mo was asleep"),
      () => raise_and_uphold(relay, cat, otters, at("07:03:00"), "Ada was early"),
    )
  })
}

fn raise_and_uphold(
  relay: Relay,
  captain: TestClient,
  team_id: Str,
  suggested: Moment,
  words: Message,
) -> scenarios.Reply {
  captain.send(
    Server.queries.raise(relay.id, team_id, arrival(relay.mill, team_id), :time(suggested), words)
  )
  id = copy captain.send(Server.queries.list(relay.id))[0].id
  relay.director.post_call(
    Server.queries.answer(id, on_record(), :corrected(mark("07:02:30")), words)
  )
}

// ## Through the page

test "a captain queries a time, the director corrects it, and the order changes" with test_tabs {
  play(() => {
    (cat, cat_id) = invited("cat")
    (relay, _) = run_relay(otters_captain: cat_id)
    (phone, office) = (cat.open_tab("/"), relay.director.open_tab(relay.page("")))
    phone.click("Captain of Otters")
    phone.click("Query a time")
    phone.type("Which time?", "Otters at Mill: Mon 7:12:30 AM")
    phone.type("What it should be, if you know", "2027-03-01T07:02")
    phone.type("Seconds", "30")
    phone.type("What happened?", "Her watch says 7:02")
    phone.click("Send query")
    expect phone.texts(css(".query-times dd")) == ["Mon 7:12:30 AM", "Mon 7:02:30 AM"]
    expect phone.is_visible("Withdraw") and not phone.is_visible("Answer")

    expect becomes_true(5s, () => office.is_visible("1 open"))
    office.visit(relay.page("/queries"))
    office.click("Answer Otters on Otters at Mill")
    office.type("Reply to the captain", "The paper sheet agrees")
    office.click("Correct the time")
    expect becomes_true(5s, () => phone.is_visible("Admin: The paper sheet agrees"))
    expect phone.texts(css(".query-times :is(dt, dd)")) == [
      "When queried", "Mon 7:12:30 AM", "Captain says", "Mon 7:02:30 AM", "On record now",
      "Mon 7:02:30 AM",
    ]
    expect phone.is_visible("Corrected") and not phone.is_visible("1 open")

    phone.click("Standings")
    expect phone.texts(css(".team a"))[..2] == ["Otters", "Hares"]
    expect phone.texts(css(".true-time strong"))[0] == "2:42:30"
  })
}

test "a director lets a time stand, and a captain withdraws another query" with test_tabs {
  play(() => {
    (relay, teams, cat, _) = queried_relay()
    cat.send(Server.queries.raise(relay.id, teams.otters, send_off(relay.mill), none, "Late?"))
    office = relay.director.open_tab(relay.page("/queries"))
    expect office.is_visible("2 open")
    office.click("Answer Otters on Otters at Mill")
    office.type("Reply to the captain", "The video agrees")
    office.click("Let it stand")

    phone = cat.open_tab(relay.page("/queries"))
    expect phone.texts(css(".queries .badge")) == ["Open", "Time stands"]
    phone.click("Withdraw Send-off at Mill")
    phone.click(css("dialog button", text: "Withdraw"))
    expect phone.texts(css(".queries h3")) == ["Otters at Mill"]
    expect times_of(cat.send(Server.queries.list(relay.id))[0]).time_now == mark("07:12:30")
  })
}

test "each person is offered the screens for their own jobs" with test_tabs {
  play(() => {
    (relay, _, cat, _) = queried_relay()
    (mo, _) = relay.marshal("mo", relay.ford)
    tabs = [mo, cat, copy relay.director].map(person => {
      person.open_tab(relay.page("")).texts(css(".race-tabs a")).join(", ")
    })

    expect tabs == [
      "Standings, Ford",
      "Standings, Otters, Queries 1 open",
      "Standings, Queries 1 open, Review, Course, Teams",
    ]
  })
}
