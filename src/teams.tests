import test_tabs { css, role }
import server/scenarios
import ./fixtures { new_relay }
import ./main { play }
import ./people { invited }

with scenarios

test "a director enters a team with a captain, under a bib that's free" with test_tabs {
  play(() => {
    (relay, _) = (new_relay(), invited("cat"))
    _ = relay.enter(7, "Hares")
    tab = relay.director.open_tab(relay.page("/teams"))
    tab.click("Add a team")
    tab.type("Team name", "Otters")
    tab.type("Bib number", "7")
    tab.type("Captain, if they have an account", "cat")
    tab.click(role(:option, "cat (cat@example.com)"))
    tab.click("Add team")
    expect tab.is_visible("Hares already has that bib.")
    tab.type("Bib number", "3")
    tab.click("Add team")
    expect tab.texts(css("tbody td"))
      == ["Otters", "3", "cat", "0 of 3", "", "Hares", "7", "", "0 of 3", ""]

    tab.click("Edit Otters")
    tab.type("Team name", "Sea Otters")
    tab.click("Save")
    tab.click("Remove Hares")
    tab.click("Remove")
    expect tab.texts(css("tbody td")) == ["Sea Otters", "3", "cat", "0 of 3", ""]
  })
}

test "a captain names their own runners, and nobody else's" {
  play(() => {
    (relay, (cat, cat_id)) = (new_relay(), invited("cat"))
    (otters, hares) = (relay.enter(1, "Otters", cat_id), relay.enter(2, "Hares"))
    (blank, named) = (Lineup { runners: ["", "", ""] }, Lineup { runners: ["Ada", "", "Cy"] })
    expect cat.send(Server.teams.name_runners(relay.id, hares, Edit.of(blank, named))) fails e
      and e.kind is :forbidden

    too_few = Edit.of(blank, Lineup { runners: ["Ada"] })
    expect cat.send(Server.teams.name_runners(relay.id, otters, too_few)) fails e
      and e.message == "The course has 3 legs."

    _ = cat.send(Server.teams.name_runners(relay.id, otters, Edit.of(blank, named)))
    expect relay.director.send(Server.teams.list(relay.id)).map(it => it.runners_named) == [2, 0]
  })
}

test "a team can still be edited after its captain's invitation is withdrawn" {
  play(() => {
    relay = new_relay()
    director = copy relay.director
    director.send(Server.people.invite("Cat", "cat@example.com", :member))
    cat = director.send(Server.people.list()).first_where(it => it.is_invited) else panic("invited")
    otters = relay.enter(1, "Otters", cat.id)
    director.send(Server.people.withdraw(cat.id))

    details = TeamDetails { bib: 1, name: "Otters", captain_id: cat.id }
    renumbered = Edit.of(details, TeamDetails { ..details, bib: 2 })
    expect director.send(Server.teams.update(relay.id, otters, renumbered)).bib == 2
    expect director.send(Server.teams.add(relay.id, details)) fails e
      and e.message == "That person no longer has an account."
  })
}

test "on a phone, a team's edit and remove buttons are apart" with test_tabs {
  play(() => {
    relay = new_relay()
    _ = relay.enter(1, "Otters")
    tab = relay.director.open_tab(relay.page("/teams"))
    tab.resize(390, 800)
    (left, right) = (tab.bounding_box("Edit Otters"), tab.bounding_box("Remove Otters"))
    expect right.x - (left.x + left.width) >= 8.0 and right.x + right.width <= 390.0
  })
}
