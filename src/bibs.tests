// A typed bib records only the team that the marshal chose.
import test_tabs { BrowserTab, becomes_true, css, wait }
import server/scenarios
import ./fixtures { Relay, arrival, at, new_relay }
import ./kept_desk { reload_with_no_signal }
import ./main { play }
import ./times

with scenarios, test_tabs

// There are 12 teams, and the Otters have arrived. The marshal touches the field just this once.
fn open_desk(is_kept: Bool) -> (Relay, BrowserTab) {
  relay = new_relay()
  (teams, (fay, _)) = (relay.enter_teams(12), relay.marshal("fay", relay.ford))
  fay.send(Server.times.record(relay.id, arrival(relay.ford, teams[0]), at("08:00:00")))
  tab = fay.open_tab(relay.page("/points/{relay.ford}"))
  tab.resize(390, 800)
  if is_kept { reload_with_no_signal(tab) }
  tab.click("Bib")
  (relay, tab)
}

fn press_keys(tab: BrowserTab, keys: Str) {
  for key in keys.chars { tab.press("{key}") }
}

fn bibs_saved(relay: Relay, tab: BrowserTab) -> List<Int> {
  tab.set_network(:ok)
  expect becomes_true(1m, () => tab.count(css(".tile.unsaved")) == 0)
  relay.bibs_arrived(relay.ford)
}

test "a refused bib isn't joined to the next, and its refusal moves no button" {
  set_time_limit(2m)
  play(() => {
    (relay, tab) = open_desk(each(false, true))
    buttons = tab.bounding_boxes(css(".tile"))
    var places = List<List<test_tabs.BoundingBox>>()
    for (refused, why, next) in [
      ("1", "Otters has already arrived.", "2"),
      ("99", "No team has bib 99.", "3"),
    ] {
      press_keys(tab, refused)
      tab.press("enter")
      expect tab.is_visible(why)
      places.push(tab.bounding_boxes(css(".tile")))
      press_keys(tab, next)
      tab.press("enter")
      expect tab.texts(css(".tile:disabled strong")).last() == next and not tab.is_visible(why)
      places.push(tab.bounding_boxes(css(".tile")))
    }

    expect places.all(it => it == buttons)
    expect bibs_saved(relay, tab) == [1, 2, 3]
  })
}
