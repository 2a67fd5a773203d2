import test_tabs { css }
import server/scenarios
import ./account { joined, signed_in }
import ./main { play }
import ./standings

with scenarios

test "in the finished sample, send-offs have upset the order and one time is missing" {
  play(() => {
    director = signed_in("admin")
    race_id = director.send(Server.sample.load(:finished))
    teams = director.send(Server.standings.get(race_id, none)).teams
    expect teams.filter(team => team.status is not :complete).map(team => team.name) == ["Puffins"]
    expect teams.count(team => team.deficit > 0 and team.road?.place != team.place) >= 3
    expect ["Main", "Brisk", "Fast"].map(name => teams.count(it => it.wave.details.name == name))
      == [4, 4, 4]
  })
}

test "only a director can load a sample, which then opens" with test_tabs {
  play(() => {
    expect joined("ann").send(Server.sample.load(:under_way)) fails e and e.kind is :forbidden
    tab = signed_in("admin").open_tab("/")
    tab.click("Load a sample")
    tab.click("A race that's under way")
    expect tab.texts(css("h1")) == ["Sample: Moor to Sea"] and tab.count(css(".team")) == 12
  })
}
