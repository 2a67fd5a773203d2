import test_tabs { css, open_tab }
import server/scenarios
import ./account { joined, signed_in }
import ./main { play }

with scenarios

test "a director adds races, and a visitor sees the latest first" with test_tabs {
  play(() => {
    (office, visitor) = (signed_in("admin").open_tab("/"), open_tab("/", browser: "visitor"))
    expect visitor.is_visible("There are no races yet.")
    for (name, day) in [("Summer Relay", "2027-07-03"), ("Spring Relay", "2027-04-03")] {
      office.visit("/")
      office.click("New race")
      office.type("Race name", name)
      office.type("Start", "{day}T08:00")
      office.click("Create race")
    }

    visitor.reload()
    expect visitor.texts(css(".races h3")) == ["Summer Relay", "Spring Relay"]
  })
}

test "a member isn't offered a new race, and can't create one" with test_tabs {
  play(() => {
    ann = joined("ann")
    tab = ann.open_tab("/")
    expect not tab.is_visible("New race") and tab.has_text(css(".alert"), "You have no job")
    details = RaceDetails { name: "Mine", starts: Clock.now() }
    expect ann.send(Server.races.create(details)) fails e and e.kind is :forbidden
  })
}
