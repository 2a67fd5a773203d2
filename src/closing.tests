import calls { Edit }
import test_tabs { css, wait }
import server/scenarios
import ./fixtures {
  Relay, arrival, at, new_relay, point, run_duel, run_relay, send_off, run_wave_relay,
  new_wave_relay,
}
import ./main { play }
import ./people { invited }
import ./queries { queried_relay }
import ./times
import ./course
import ./sample
import ./review
import ./waves
import ./teams

with scenarios

test "results can't be made final while a query is open, or if a time has changed unseen" {
  play(() => {
    (relay, teams, cat, id) = queried_relay()
    expect relay.director.send(relay.finalizing()) fails e and e.message.contains("open queries")
    cat.send(Server.queries.withdraw(id))
    stale = relay.finalizing()
    relay.director.send(
      relay.correcting(arrival(relay.mill, teams.hares), at("06:55:00"), at("06:56:00"))
    )
    expect relay.director.send(stale) fails e and e.code == "changed_elsewhere"
    expect cat.send(relay.finalizing()) fails e and e.kind is :forbidden
  })
}

test "while the results are final, nobody can change anything" {
  play(() => {
    (relay, teams, cat, id) = queried_relay()
    (fay, fay_id) = relay.marshal("fay", relay.ford)
    cat.send(Server.queries.withdraw(id))
    relay.director.send(relay.finalizing())

    missed = arrival(relay.ford, teams.owls)
    for (person, change) in [
      (fay, Server.times.record(relay.id, missed, at("07:35:00"))),
      (cat, Server.queries.raise(relay.id, teams.otters, send_off(relay.mill), none, "Wait!")),
      (copy relay.director, relay.correcting(missed, none, at("07:35:00"))),
      (copy relay.director, relay.confirming(send_off(relay.mill), at("07:00:00"))),
      (copy relay.director, Server.course.set_marshal(relay.id, relay.ford, fay_id, false)),
      (copy relay.director, Server.closing.delete(relay.id, "Dale Relay")),
    ] {
      expect person.send(change) fails e and e.message.starts_with("The results are final.")
    }
  })
}

test "a director makes the results final, and reopens them" with test_tabs {
  play(() => {
    (relay, _) = run_relay()
    tab = relay.director.open_tab(relay.page("/review"))
    expect tab.is_visible("3 of 4 teams complete · 0 open queries")
    expect tab.texts(css(".race-heading .status")) == ["Provisional results"]
    tab.click("Make the results final")
    tab.click("Make final")
    expect tab.texts(css(".race-heading .status")) == ["Final results"]
    expect not tab.is_visible("Correct Owls at Ford")
    tab.click("Reopen the race")
    expect tab.is_visible("Correct Owls at Ford")
  })
}

test "deleting a race takes its name, and leaves nothing of it and all of another" with test_tabs {
  play(() => {
    (relay, _, cat, _) = queried_relay()
    other = relay.director.send(Server.sample.load(:finished))
    before = cat.send(Server.standings.get(other, none))
    tab = relay.director.open_tab(relay.page("/course"))
    tab.click("Delete race")
    tab.type("Type the race's name", "Dale")
    tab.click("Delete for good")
    expect tab.is_visible("That isn't the race's name.")
    tab.type("Type the race's name", "Dale Relay")
    tab.click("Delete for good")
    expect tab.texts(css(".races h3")) == ["Sample: Moor to Sea, finished"]
    expect cat.send(Server.queries.list(relay.id)).is_empty()
    expect relay.director.send(Server.review.log(relay.id)).is_empty()
    expect cat.send(Server.standings.get(other, none)) == before
  })
}

// ## Moving the start or a cutoff

test "moving the start or a cutoff is logged, and stops a sign-off that's under way"
    with test_tabs {
  play(() => {
    (duel, (dee, _)) = (run_duel(), invited("dee", :director))
    relay = copy duel.relay
    duel.mo.send(Server.times.record(relay.id, send_off(relay.mill), at("07:00:00")))
    tab = relay.director.open_tab(relay.page("/review"))
    tab.click("Make the results final")

    is_start = each(true, false)
    if is_start {
      _ = dee.send(relay.moving_start(at("06:05:00")))
      expect relay.results() == ["1 Hares 2:40:00 +0:00", "2 Otters 2:47:30 +12:30"]
    } else {
      _ = dee.send(relay.moving_mills_cutoff(at("06:58:00")))
      expect relay.results() == ["1 Hares 2:45:00 +0:00", "2 Otters 2:52:30 +12:30"]
    }

    wait(2s)
    tab.click("Make final")
    expect tab.screen().contains("changed since")
    expect tab.texts(css(".race-heading .status")) == ["Provisional results"]
    expect tab.texts(css("tbody tr:first-child :is(td:nth-child(odd), .change > *)"))
      == if is_start {
        ["Race start", "Mar 1, 2027, 6:05:00 AM", "Was Mar 1, 2027, 6:00:00 AM", "dee"]
      } else {
        ["Cutoff at Mill", "Mar 1, 2027, 6:58:00 AM", "Was Mar 1, 2027, 7:00:00 AM", "dee"]
      }
  })
}

test "a sign-off is stopped even if the start or the cutoff has been put back as it was" {
  play(() => {
    relay = run_relay().0
    stale = relay.finalizing()
    if each(true, false) {
      for starts in [at("06:05:00"), at("06:00:00")] {
        _ = relay.director.send(relay.moving_start(starts))
      }
    } else {
      for cutoff in [none, some(at("07:00:00"))] {
        _ = relay.director.send(relay.moving_mills_cutoff(cutoff))
      }
    }

    expect relay.director.send(stale) fails e and e.code == "changed_elsewhere"
    relay.director.send(relay.finalizing())
  })
}

test "removing or adding a cutoff is logged, but not before the race has a time" with test_tabs {
  play(() => {
    relay = new_relay()
    _ = relay.director.send(relay.moving_start(at("06:05:00")))
    _ = relay.director.send(relay.moving_mills_cutoff(at("07:05:00")))
    expect relay.director.send(Server.review.log(relay.id)).is_empty()

    relay.director.send(relay.correcting(send_off(relay.mill), none, at("07:06:00")))
    for cutoff in [some(at("07:05:00")), none, some(at("07:10:00"))] {
      _ = relay.director.send(relay.moving_mills_cutoff(cutoff))
    }

    expect relay.director.open_tab(relay.page("/review")).texts(css(".change > *")) == [
      "Mar 1, 2027, 7:10:00 AM",
      "Was No cutoff",
      "No cutoff",
      "Was Mar 1, 2027, 7:05:00 AM",
      "Mon 7:06:00 AM",
      "Corrected: From the paper sheet",
    ]
  })
}

// ## Moving a wave or a team

test "moving a wave or a team is logged, and stops a sign-off that's under way" with test_tabs {
  play(() => {
    (race, (dee, _)) = (run_wave_relay(), invited("dee", :director))
    relay = copy race.relay
    tab = relay.director.open_tab(relay.page("/review"))
    tab.click("Make the results final")

    is_wave = each(true, false)
    if is_wave {
      _ = dee.send(relay.moving_wave("Fast", "06:32:10"))
    } else {
      _ = dee.send(relay.rewaving(1, race.fast))
    }

    wait(2s)
    tab.click("Make final")
    expect tab.screen().contains("changed since")
    expect tab.texts(css(".race-heading .status")) == ["Provisional results"]
    expect tab.texts(css("tbody tr:first-child :is(td:nth-child(odd), .change > *)"))
      == if is_wave {
        ["Start of Fast", "Mar 1, 2027, 6:32:10 AM", "Was Mar 1, 2027, 6:30:00 AM", "dee"]
      } else {
        ["Wave for Otters", "Fast · Mon 6:30:00 AM", "Was Main · Mon 6:00:00 AM", "dee"]
      }
  })
}

test "a sign-off is stopped by a wave or a team that's moved and put back, but not by a new name" {
  play(() => {
    relay = new_relay()
    (director, otters, _) = (copy relay.director, relay.enter(1, "Otters"), relay.enter(2, "Hares"))
    (mo, _) = relay.marshal("mo", relay.mill)
    mo.send(Server.times.record(relay.id, arrival(relay.mill, otters), at("06:55:00")))
    fast = director.send(relay.adding_wave("Fast", "06:30:00"))

    before_the_wave = relay.finalizing()
    for starts in ["06:31:00", "06:30:00"] { _ = director.send(relay.moving_wave("Fast", starts)) }
    expect director.send(before_the_wave) fails e and e.code == "changed_elsewhere"

    before_the_team = relay.finalizing()
    for name in ["Fast", "Main"] { _ = director.send(relay.rewaving(1, relay.wave(name).id)) }
    expect director.send(before_the_team) fails e and e.code == "changed_elsewhere"

    before_the_names = relay.finalizing()
    (wave, team) = (relay.wave("Fast").details, rows.TeamDetails { bib: 1, name: "Otters" })
    quick = Edit.of(wave, rows.WaveDetails { ..wave, name: "Quick" })
    sea_otters = Edit.of(team, rows.TeamDetails { ..team, name: "Sea Otters" })
    _ = director.send(Server.waves.update(relay.id, fast, quick))
    _ = director.send(Server.teams.update(relay.id, otters, sea_otters))
    director.send(before_the_names)
    expect director.send(Server.review.log(relay.id)).map(it => it.title) == [
      "Wave for Otters", "Wave for Otters", "Start of Fast", "Start of Fast", "Sea Otters at Mill",
    ]
  })
}

test "those moves are logged once the race has a time, and outlast the wave and the team" {
  play(() => {
    race = new_wave_relay()
    (relay, director) = (copy race.relay, copy race.relay.director)
    late = director.send(relay.adding_wave("Late", "07:00:00"))
    _ = director.send(relay.moving_wave("Late", "07:01:00"))
    _ = director.send(relay.rewaving(3, late))
    expect director.send(Server.review.log(relay.id)).is_empty()

    director.send(relay.correcting(send_off(relay.mill), none, at("07:30:00")))
    _ = director.send(relay.moving_wave("Main", "06:01:00"))
    for starts in ["07:01:00", "07:02:00"] { _ = director.send(relay.moving_wave("Late", starts)) }
    for wave_id in [late, copy race.fast] { _ = director.send(relay.rewaving(3, wave_id)) }
    director.send(Server.waves.remove(relay.id, Seen.of(relay.wave("Late"))))
    director.send(
      Server.teams.remove(relay.id, Seen.of(director.send(Server.teams.list(relay.id))[2]))
    )
    expect director.send(Server.review.log(relay.id)).map(it => it.title)
      == ["Wave for Owls", "Start of Late", "Race start", "Send-off at Mill"]

    director.send(Server.closing.delete(relay.id, "Dale Relay"))
    expect director.send(Server.review.log(relay.id)).is_empty()
  })
}
