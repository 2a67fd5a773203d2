import test_tabs { css }
import server/scenarios { anonymous }
import ./fixtures { Relay, WaveRelay, arrival, at, at_once, run_wave_relay, send_off }
import ./main { play }
import ./people { invited }
import ./standings
import ./splits
import ./review

with scenarios

fn starts(relay: Relay) -> List<(Text, Moment)> {
  relay.waves().map(wave => (Text(wave.details.name), wave.details.starts))
}

test "a wave needs a name and a start of its own, after the first's and before every cutoff" {
  play(() => {
    relay = run_wave_relay().relay
    cases: List<(rows.Name, Text, Text)> = [
      ("Late", "05:59:00", "The start has to be after the first wave, Main."),
      ("Late", "06:00:00", "The start has to be after the first wave, Main."),
      ("Late", "06:30:00", "Fast already starts then."),
      ("Late", "06:30:00.4", "Fast already starts then."),
      ("Late", "07:30:00", "The start has to be before the cutoff at Mill. Move that first."),
      ("Fast", "06:45:00", "There's already a wave named Fast."),
      (" main", "06:45:00", "There's already a wave named Main."),
    ]

    for (name, time, why) in cases {
      expect relay.director.send(relay.adding_wave(name, time)) fails e and e.message == why
    }

    _ = relay.director.send(relay.adding_wave("Late", "07:29:59"))
    relay.director.send(Server.waves.remove(relay.id, Seen.of(relay.wave("Late"))))
    expect starts(relay) == [("Main", at("06:00:00")), ("Fast", at("06:30:00"))]
  })
}

test "the race's start, a cutoff and a send-off can't be moved past a wave, nor it past them" {
  play(() => {
    relay = run_wave_relay().relay
    (director, slot) = (copy relay.director, send_off(relay.mill))
    for time in ["06:30:00", "06:45:00"] {
      why = "The race's start has to be before the start of Fast. Move that first."
      expect director.send(relay.moving_start(at(time))) fails e and e.message == why
      expect director.send(relay.moving_wave("Main", time)) fails e and e.message == why
    }

    expect director.send(relay.moving_mills_cutoff(at("06:30:00"))) fails e
      and e.message == "The cutoff has to be after the start of Fast."
    expect director.send(relay.correcting(slot, at("07:30:00"), at("06:30:00"))) fails e
      and e.message == "A send-off has to be after the start of Fast."

    director.send(relay.correcting(slot, at("07:30:00"), at("06:30:01")))
    why = "The start has to be before the send-off at Mill."
    expect director.send(relay.adding_wave("Late", "06:45:00")) fails e and e.message == why
    expect director.send(relay.moving_wave("Fast", "06:30:01")) fails e and e.message == why
  })
}

test "moving one wave moves no other, and the first can be renamed but not removed" {
  play(() => {
    relay = run_wave_relay().relay
    _ = relay.director.send(relay.adding_wave("Late", "06:45:00"))
    _ = relay.director.send(relay.moving_wave("Fast", "06:50:00"))
    Wave { id, details } = relay.wave("Main")
    renamed = Edit.of(details, WaveDetails { name: "Steady", starts: at("06:05:00") })
    _ = relay.director.send(Server.waves.update(relay.id, id, renamed))
    expect starts(relay)
      == [("Steady", at("06:05:00")), ("Late", at("06:45:00")), ("Fast", at("06:50:00"))]
    expect relay.director.send(Server.races.get(relay.id)).details.starts == at("06:05:00")
    expect relay.director.send(Server.waves.remove(relay.id, Seen.of(relay.wave("Steady")))) fails e
      and e.message == "The first wave is the race's start, so it can't be removed."
  })
}

test "if a wave and a cutoff are moved past each other at once, just one of them moves" {
  play(() => {
    simulate(only: [], () => {
      relay = fixtures.new_relay(mill_cutoff: "07:30:00")
      _ = relay.director.send(relay.adding_wave("Fast", "06:30:00"))
      (wave, cutoff) =
        (relay.moving_wave("Fast", "07:10:00"), relay.moving_mills_cutoff(at("07:00:00")))
      statuses = at_once(relay.director, wave, relay.director, cutoff)
      expect statuses.sorted() == [200, 400]
    })
  })
}

test "a wave can't be removed while it has teams, nor a team put in one that's gone" {
  play(() => {
    WaveRelay { relay, fast, .. } = run_wave_relay()
    removing = Server.waves.remove(relay.id, Seen.of(relay.wave("Fast")))
    for bib in [2, 3] {
      expect relay.director.send(removing) fails e
        and e.message == "Fast has teams. Move them to another wave first."
      _ = relay.director.send(relay.rewaving(bib, first_wave_id))
    }

    relay.director.send(removing)
    expect relay.director.send(relay.rewaving(1, fast)) fails e
      and e.message == "That wave is no longer in the race."
  })
}

// ## Scoring

test "each team is timed from its own wave, and the road goes by who got there first" {
  play(() => {
    WaveRelay { relay, owls, .. } = run_wave_relay()
    expect relay.results()
      == ["1 Hares 2:45:00 +0:00", "2 Owls 2:47:00 +12:00", "3 Otters 3:10:00 +0:00"]
    expect relay.results(through: 1)
      == ["1 Hares 50:00 +0:00", "2 Otters 1:10:00 +0:00", "3 Owls 1:12:00 +0:00"]
    expect anonymous()
        .send(Server.standings.get(relay.id, none)).teams
        .map(it => it.road?.place else 0)
      == [3, 1, 2]
    expect anonymous().send(Server.splits.get(relay.id, owls)).splits.map(it => it.time else 0)
      == [72 * 60, 55 * 60, 40 * 60]
  })
}

test "moving a wave's start changes only its own teams' times" {
  play(() => {
    relay = run_wave_relay().relay
    _ = relay.director.send(relay.moving_wave("Fast", "06:32:10"))
    expect relay.results()
      == ["1 Hares 2:42:50 +0:00", "2 Owls 2:44:50 +12:00", "3 Otters 3:10:00 +0:00"]
    _ = relay.director.send(relay.moving_start(at("06:05:00")))
    expect relay.results()
      == ["1 Hares 2:42:50 +0:00", "2 Owls 2:44:50 +12:00", "3 Otters 3:05:00 +0:00"]
  })
}

test "a team that left with the wrong wave is incomplete and in the review, until it's moved" {
  play(() => {
    WaveRelay { relay, rover, .. } = run_wave_relay()
    late = relay.director.send(relay.adding_wave("Late", "07:15:00"))
    foxes = relay.enter(4, "Foxes", wave_id: late)
    relay.record(rover, foxes, ["07:05:00", "08:00:00", "08:55:00"])
    expect relay.results()[3] == "Foxes incomplete"
    expect anonymous().send(Server.splits.get(relay.id, foxes)).splits.map(it => it.time)
      == [none, some(55 * 60), some(55 * 60)]
    expect relay.problems() == ["Foxes at Mill: before_own_start"]

    _ = relay.director.send(relay.rewaving(4, first_wave_id))
    expect relay.results()[2] == "3 Foxes 2:55:00 +0:00" and relay.problems().is_empty()
  })
}

test "a start can be moved past an arrival, but no time is at or before the race's own start" {
  play(() => {
    WaveRelay { relay, fast, hares, .. } = run_wave_relay()
    director = copy relay.director
    _ = director.send(relay.moving_wave("Fast", "07:20:00"))
    _ = director.send(relay.rewaving(1, fast))
    expect relay.results() == ["1 Owls 1:57:00 +12:00", "Otters incomplete", "Hares incomplete"]
    director.send(relay.correcting(arrival(relay.ford, hares), at("08:20:00"), at("07:20:00")))
    expect relay.problems() == [
      "Otters at Mill: before_own_start",
      "Hares at Mill: before_own_start",
      "Hares at Ford: before_own_start",
    ]

    expect director.send(relay.moving_start(at("07:10:00"))) fails e
      and e.message == "The start has to be before every recorded time."
    expect director.send(
      relay.correcting(arrival(relay.mill, hares), at("07:20:00"), at("06:00:00"))
    ) fails e and e.message == "That's before the race's start."
  })
}

// ## Moving teams

fn logged_waves(relay: Relay) -> List<Text> {
  relay.director.send(Server.review.log(relay.id)).filter_map(line => {
    :wave(was, now) = line.kind else return none
    "{line.title}: {was} to {now}, by {line.author}"
  })
}

test "one bad bib or range refuses the whole move" {
  play(() => {
    WaveRelay { relay, fast, .. } = run_wave_relay()
    before = relay.results()
    expect relay.director.send(relay.moving_teams("1-2, 9", fast)) fails e
      and e.message == "No team has bib 9."
    for bibs in ["2-1", "one", "1, 3-2"] {
      expect relay.director.send(relay.moving_teams(bibs, fast)) fails e and e.field == "bibs"
    }

    expect relay.director.send(relay.moving_teams("1", "gone")) fails e and e.kind is :not_found
    expect relay.director.send(relay.moving_teams("9-9, 10-20", fast)) == 0
    expect relay.results() == before and logged_waves(relay).is_empty()
  })
}

test "a range moves whichever teams are in it, logs each once, and stops a stale sign-off" {
  play(() => {
    WaveRelay { relay, fast, .. } = run_wave_relay()
    (director, other) = (copy relay.director, fixtures.new_relay())
    _ = other.enter(1, "Snails")
    stale = relay.finalizing()
    if each(true, false) {
      expect director.send(relay.moving_teams(each("1-2", "1, 1-2, 1"), fast)) == 1
      expect relay.results()
        == ["1 Otters 2:40:00 +0:00", "2 Hares 2:45:00 +0:00", "3 Owls 2:47:00 +12:00"]
      expect logged_waves(relay) == ["Wave for Otters: Main to Fast, by Admin"]
    } else {
      expect director.send(relay.moving_teams("3-50", first_wave_id)) == 1
      expect relay.results()
        == ["1 Hares 2:45:00 +0:00", "2 Otters 3:10:00 +0:00", "3 Owls 3:17:00 +12:00"]
      expect logged_waves(relay) == ["Wave for Owls: Fast to Main, by Admin"]
    }

    expect director.send(stale) fails e and e.code == "changed_elsewhere"
    expect director.send(Server.standings.get(other.id, none)).teams[0].wave.id == first_wave_id
  })
}

test "only a director changes a wave or moves a team, and not once the results are final" {
  play(() => {
    (cat, cat_id) = invited("cat")
    WaveRelay { relay, fast, .. } = run_wave_relay(otters_captain: cat_id)
    (mo, _) = relay.marshal("mo", relay.mill)
    _ = relay.director.send(relay.adding_wave("Spare", "06:40:00"))
    relay.director.send(relay.finalizing())
    for (person, why) in [
      (cat, "forbidden"),
      (mo, "forbidden"),
      (copy relay.director, "The results are final."),
    ] {
      for reply in [
        person.post_call(relay.adding_wave("Late", "07:00:00")),
        person.post_call(relay.moving_wave("Main", "06:01:00")),
        person.post_call(relay.moving_wave("Fast", "06:31:00")),
        person.post_call(Server.waves.remove(relay.id, Seen.of(relay.wave("Spare")))),
        person.post_call(relay.moving_teams("1", fast)),
        person.post_call(relay.rewaving(1, fast)),
      ] {
        expect reply.status() >= 400 and reply.contains(why)
      }
    }
  })
}

test "if teams are moved to a wave as it's removed, just one of the two is saved" {
  play(() => {
    simulate(only: [], () => {
      relay = fixtures.new_relay()
      _ = (relay.enter(1, "Otters"), relay.enter(2, "Hares"))
      relay.director.send(relay.correcting(send_off(relay.mill), none, at("07:00:00")))
      late = relay.director.send(relay.adding_wave("Late", "06:45:00"))
      removing = Server.waves.remove(relay.id, Seen.of(relay.wave("Late")))
      statuses = at_once(relay.director, removing, relay.director, relay.moving_teams("1-3", late))
      saved = statuses.map(it => it == 200)
      expect saved[0] != saved[1]
      expect (relay.waves().size, logged_waves(relay).size)
        == if saved[0] { (1, 0) } else { (2, 2) }
    })
  })
}

// ## Through the page

test "a director adds a wave, renames the first, and removes another" with test_tabs {
  play(() => {
    relay = run_wave_relay().relay
    tab = relay.director.open_tab(relay.page("/course"))
    tab.click("Add a wave")
    tab.type("Wave name", "Late")
    tab.type("Start", "2027-03-01T06:30")
    tab.click("Add wave")
    expect tab.is_visible("Fast already starts then.")
    tab.type("Start", "2027-03-01T06:15:20")
    tab.click("Add wave")
    tab.click("Edit wave Main")
    tab.type("Wave name", "Steady")
    tab.click("Save")
    expect tab.texts(css(".wave-setup li > div > *"))
      == ["Steady", "Mon 6:00:00 AM", "Late", "Mon 6:15:20 AM", "Fast", "Mon 6:30:00 AM"]

    expect tab.is_disabled("Remove wave Steady")
    for name in ["Late", "Fast"] {
      tab.click("Remove wave {name}")
      tab.click("Remove")
    }

    expect tab.screen().contains("Fast has teams. Move them to another wave first.")
    expect tab.texts(css(".wave-setup strong")) == ["Steady", "Fast"]
  })
}

test "a director chooses a team's wave in its form, or moves many" with test_tabs {
  play(() => {
    relay = run_wave_relay().relay
    tab = relay.director.open_tab(relay.page("/teams"))
    for (bib, name) in [("4", "Foxes"), ("5", "Snails")] {
      tab.click("Add a team")
      tab.type("Team name", name)
      tab.type("Bib number", bib)
      if name == "Foxes" { tab.type(css("dialog select"), "Fast · 6:30 AM") }
      tab.click("Add team")
    }

    tab.click("Edit Hares")
    tab.type(css("dialog select"), "Main · 6:00 AM")
    tab.click("Save")
    expect tab.texts(css("tbody td:nth-child(3)")) == ["Main", "Main", "Fast", "Fast", "Main"]

    tab.click("Move teams")
    tab.type("Bibs", "1-3, 9")
    tab.type("To wave", "Fast · 6:30 AM")
    tab.click("Move")
    expect tab.is_visible("No team has bib 9.")
    tab.type("Bibs", "1-3")
    tab.click("Move")
    expect tab.is_visible("Moved 2 teams.")
    expect tab.texts(css("tbody td:nth-child(3)")) == ["Fast", "Fast", "Fast", "Fast", "Main"]
  })
}
