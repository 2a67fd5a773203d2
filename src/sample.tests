import test_tabs { css, wait }
import server/scenarios
import ./account { joined, signed_in }
import ./desk_fixtures { tap }
import ./main { play }
import ./standings

with scenarios

test "in the finished sample, send-offs have upset the order and one time is missing" {
  play(() => {
    director = signed_in("admin")
    race_id = director.send(Server.sample.load(:finished))
    teams = director.send(Server.standings.get(race_id, none)).teams
    expect teams.filter(team => team.status is not :complete).map(team => team.name) == ["Puffins"]
    expect teams.count(team => team.deficit > 0 and team.road?.place != team.place) >= 3
    expect ["Main", "Brisk", "Fast"].map(name => teams.count(it => it.wave.details.name == name))
      == [4, 4, 4]
  })
}

test "only a director can load a sample, which then opens" with test_tabs {
  play(() => {
    expect joined("ann").send(Server.sample.load(:under_way)) fails e and e.kind is :forbidden
    tab = signed_in("admin").open_tab("/")
    tab.click("Load a sample")
    tab.click("A race that's under way")
    expect tab.texts(css("h1")) == ["Sample: Moor to Sea"] and tab.count(css(".team")) == 12
  })
}

test "the example in README.md goes as it says" with test_tabs {
  set_time_limit(2m)
  play(() => {
    tab = signed_in("admin").open_tab("/")
    for label in ["Load a sample", "A race that's under way"] { tab.click(label) }
    expect tab.texts(css(".owed .deficit"))[4] == "+0:50"  // That's the Night Owls'.
    tab.click(css(".course-strip strong", text: "Old Quarry"))
    expect tab.is_visible("The cutoff has come") and tab.is_visible("6 of 12 have arrived")

    _ = tap(tab, "3 Fell Foxes")
    tab.click("Send off 5 runners")
    wait(29s)
    _ = tap(tab, "2 Night Owls")
    expect tab.texts(css(".deficit")) == ["+0:30"]

    tab.click("Standings")
    expect tab.texts(css(".team a"))[2..8] == [
      "Fell Foxes", "Second Wind", "River Otters", "Crag Hoppers", "Night Owls", "Stile Council",
    ]
    expect tab.texts(css(".owed"))[2..7] == ["None", "+3:25", "+20:23", "+6:13", "+1:20"]
    expect tab.texts(css(".road span"))[3..5].map(it => it.first_bytes(3)) == ["6th", "3rd"]
  })
}
