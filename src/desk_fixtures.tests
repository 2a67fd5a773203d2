// Working a marshal's desk, for the scenes that use one.
import test_tabs { BrowserTab, becomes_true, css, wait }
import server/scenarios { TestClient }
import ./fixtures { Relay, at }

// Makes a new member this point's marshal, and opens the desk in a browser that has their name.
pub fn open_desk(relay: Relay, point_id: Str, marshal: Str = "fay") -> BrowserTab {
  relay.marshal(marshal, point_id).0.open_tab(relay.page("/points/{point_id}"), browser: marshal)
}

pub fn open_on_touch_screen(person: TestClient, page: Str, width: Int) -> BrowserTab {
  person.open_tab("/", browser: "phone").close()
  tab = test_tabs.open_blank_tab(browser: "phone")
  tab.add_touch_screen()
  tab.resize(width, 800)
  tab.visit(page)
  tab
}

// The page's clock is a little behind the server's, so this goes to the middle of that second.
pub fn wait_until(time_of_day: Str) { wait(at(time_of_day) + 500ms - Clock.now()) }

// Taps a team, such as "1 Otters", in the middle of a second. Returns that second.
pub fn tap(tab: BrowserTab, team: Str) -> Moment {
  wait(Clock.now().round_up(1s) + 500ms - Clock.now())
  tapped = Clock.now().round_down(1s)
  tab.click("{team} arrived")
  tapped
}

// Leaves the tab on the copy of its desk that the phone has kept.
pub fn reload_with_no_signal(tab: BrowserTab) {
  teams = tab.count(css(".tile"))
  tab.set_allowed(:dialogs, true)
  tab.set_network(:offline)
  tab.reload()
  wait(4s)
  expect tab.count(css(".kept .tile")) == teams
}

// Gives the signal back, and waits until the phone has nothing left to send.
pub fn send_taps(tab: BrowserTab) {
  tab.set_network(:ok)
  expect becomes_true(1m, () => {
    tab.stored_keys(:unsent).all(key => not key.starts_with("tap"))
      and tab.count(css(".tile.unsaved")) == 0
  })
}
