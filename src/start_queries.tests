// A captain's query about their team's start.
import calls { ExportCall, Seen }
import test_tabs { becomes_true, css }
import server/scenarios { TestClient, anonymous }
import server/two_worlds
import ../share/first_wave { first_wave_id }
import ./fixtures { WaveRelay, new_wave_relay, run_relay, run_wave_relay, send_off }
import ./main { play }
import ./people { invited }
import ./queries
import ./review
import ./splits
import ./desk

with scenarios

// Cat captains the Otters, and Hal the Hares.
fn captained_relay() -> (WaveRelay, TestClient, TestClient) {
  ((cat, cat_id), (hal, hal_id)) = (invited("cat"), invited("hal"))
  (run_wave_relay(otters_captain: cat_id, hares_captain: hal_id), cat, hal)
}

fn raising(race: WaveRelay) -> ExportCall<()> {
  Server.queries.raise_start(race.relay.id, race.otters, race.fast, "We left with Fast")
}

// Answers the newest open query, from a screen that has the team in the wave named `seen`.
fn answering(race: WaveRelay, wave_id: Text?, seen: Str = "Main") -> ExportCall<()> {
  id = copy race.relay.director.send(Server.queries.list(race.relay.id))[0].id
  Server.queries.answer_start(id, Seen.of(race.relay.wave(seen)), wave_id, "Checked")
}

test "a captain has one open query about their own start, which holds up the results" {
  play(() => {
    (race, cat, hal) = captained_relay()
    relay = race.relay
    for person in [copy hal, copy relay.director] {
      expect person.send(raising(race)) fails e and e.kind is :forbidden
    }

    expect cat.send(Server.queries.raise_start(relay.id, race.otters, "gone", "Hm")) fails e
      and e.message == "That wave is no longer in the race."
    cat.send(raising(race))
    expect cat.send(raising(race)) fails e
      and e.message == "Your team already has an open query about its start."
    expect relay.director.send(relay.finalizing()) fails e and e.message.contains("open queries")
    expect hal.send(Server.queries.list(relay.id)).is_empty()
    expect cat.send(answering(race, race.fast)) fails e and e.kind is :forbidden

    cat.send(Server.queries.withdraw(cat.send(Server.queries.list(relay.id))[0].id))
    relay.director.send(relay.finalizing())
    expect cat.send(raising(race)) fails e and e.message.starts_with("The results are final.")
  })
}

test "a start can't be queried in a race with one wave, or with no times" {
  play(() => {
    (cat, cat_id) = invited("cat")
    if each(true, false) {
      (relay, teams) = run_relay(otters_captain: cat_id)
      expect cat.send(Server.queries.raise_start(relay.id, teams.otters, none, "Hm")) fails e
        and e.message == "Every team in this race has the same start."
    } else {
      expect cat.send(raising(new_wave_relay(otters_captain: cat_id))) fails e
        and e.message == "No times have been recorded yet."
    }
  })
}

test "the answer moves the team and is logged, or else changes nothing" {
  play(() => {
    (race, cat, _) = captained_relay()
    (relay, director) = (race.relay, race.relay.director)
    (results, log) = (relay.results(), director.send(Server.review.log(relay.id)))
    cat.send(raising(race))
    director.send(answering(race, none))
    expect relay.results() == results and director.send(Server.review.log(relay.id)) == log

    cat.send(raising(race))
    expect director.send(answering(race, first_wave_id)) fails e
      and e.message == "That wouldn't change anything."
    moving = answering(race, race.fast)
    director.send(moving)
    expect relay.results()[0] == "1 Otters 2:40:00 +0:00"
    expect director.send(Server.review.log(relay.id))[0].kind == :wave("Main", "Fast")
    expect cat.send(Server.queries.list(relay.id)).map(it => it.answer?.verdict)
      == [some(:moved(relay.wave("Fast"))), some(:stands)]
    expect director.send(moving) fails e and e.message.contains("already been answered")
  })
}

test "an answer has to go by the wave that the team is in now" {
  play(() => {
    (race, cat, _) = captained_relay()
    (relay, director) = (race.relay, race.relay.director)
    cat.send(raising(race))
    _ = director.send(relay.moving_teams("1", race.fast))
    expect director.send(answering(race, none)) fails e and e.code == "changed_elsewhere"
    director.send(answering(race, race.fast, seen: "Fast"))
    expect director.send(Server.review.log(relay.id)).count(it => it.kind is :wave(_, _)) == 1
  })
}

test "a query about a start isn't answered as a time's, nor the other way round" {
  play(() => {
    (race, cat, _) = captained_relay()
    relay = race.relay
    cat.send(raising(race))
    id = copy cat.send(Server.queries.list(relay.id))[0].id
    expect relay.director.send(Server.queries.answer(id, Seen.of(none), :stands, "No")) fails e
      and e.message == "That query isn't about a time."
    cat.send(Server.queries.raise(relay.id, race.otters, send_off(relay.mill), none, "Later"))
    expect relay.director.send(answering(race, race.fast)) fails e
      and e.message == "That query isn't about a start."
  })
}

// What the director has done about the query so far.
type Ending = open | left | moved

// In the other world there's no query, though the team may have been moved all the same.
test "a rival and a visitor can't tell that a start was queried, whatever the answer" {
  set_time_limit(10m)
  ending = each(Ending.all)
  two_worlds.run(play, worlds => {
    ((cat, cat_id), (hal, hal_id)) = (invited("cat"), invited("hal"))
    relay = fixtures.new_relay()
    (director, otters) = (copy relay.director, relay.enter(1, "Otters", cat_id))
    _ = relay.enter(2, "Hares", hal_id)
    fast = director.send(relay.adding_wave("Fast", "06:30:00"))
    director.send(relay.correcting(send_off(relay.mill), none, fixtures.at("07:00:00")))
    main = Seen.of(relay.wave("Main"))
    _ = worlds.secretly_either(
      owner: cat,
      outsiders: [copy hal, anonymous()],
      () => director.post_call(
        relay.moving_teams(if ending is :moved { "1" } else { "5-9" }, fast)
      ),
      () => {
        reply = cat.post_call(Server.queries.raise_start(relay.id, otters, fast, "We left later"))
        if ending is :open { return reply }
        id = copy cat.send(Server.queries.list(relay.id))[0].id
        wave_id = if ending is :moved { some(copy fast) } else { none }
        director.post_call(Server.queries.answer_start(id, main, wave_id, "Checked"))
      },
    )

    for outsider in [copy hal, anonymous()] {
      _ = outsider.post_call(Server.splits.get(relay.id, otters))
      _ = outsider.post_call(Server.desk.get(relay.id, relay.mill))
    }

    _ = hal.post_call(Server.queries.raise_start(relay.id, otters, none, "Not ours"))
  })
}

test "through the page, a captain queries their start and the director answers" with test_tabs {
  play(() => {
    (race, cat, _) = captained_relay()
    (is_suggested, is_moved) = (each(true, false), each(true, false))
    phone = cat.open_tab(race.relay.page("/team/{race.otters}"))
    phone.click("Query a time")
    phone.type("Which time?", "Otters at the start: Main · 6:00 AM")
    if is_suggested { phone.type("The wave it should be", "Fast · 6:30 AM") }
    phone.type("What happened?", "We were held back")
    phone.click("Send query")
    expect phone.texts(css(".query-times dd")).join(", ")
      == if is_suggested { "Main · 6:00 AM, Fast · 6:30 AM" } else { "Main · 6:00 AM" }

    office = race.relay.director.open_tab(race.relay.page("/queries"))
    office.click("Answer Otters on Otters at the start")
    office.type("Reply to the captain", "I asked the starter")
    office.click(if is_moved { "Move the team" } else { "Let it stand" })
    if is_moved and not is_suggested {
      expect office.is_visible("Choose a wave.")
      office.type("Move to", "Fast · 6:30 AM")
      office.click("Move the team")
    }

    expect becomes_true(5s, () => phone.is_visible("Admin: I asked the starter"))
    expect phone.texts(css(".queries .badge"))[0]
      == if is_moved { "Moved to Fast" } else { "Start stands" }
    expect race.relay.results()
      .has(if is_moved { "1 Otters 2:40:00 +0:00" } else { "3 Otters 3:10:00 +0:00" })
  })
}
