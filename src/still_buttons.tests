// On an open desk, only scrolling, resizing or a change to the setup moves a team's button.
import test_tabs { BoundingBox, BrowserTab, becomes_true, css, wait }
import server/scenarios { TestClient }
import ./course
import ./fixtures { Relay, at, new_relay }
import ./kept_desk { reload_with_no_signal }
import ./main { play }
import ./people { invited }

with scenarios, test_tabs

pub fn open_on_touch_screen(person: TestClient, page: Str, width: Int) -> BrowserTab {
  person.open_tab("/", browser: "phone").close()
  tab = test_tabs.open_blank_tab(browser: "phone")
  tab.add_touch_screen()
  tab.resize(width, 800)
  tab.visit(page)
  tab
}

fn buttons(tab: BrowserTab) -> List<BoundingBox> { tab.bounding_boxes(css(".tile")) }

fn restore_signal(tab: BrowserTab) {
  tab.set_network(:ok)
  expect becomes_true(1m, () => tab.is_visible("Standings"))
}

type OtherJob = nothing | director | captain

test "no button moves when the signal comes back, whatever the marshal's other job" {
  set_time_limit(2m)
  play(() => {
    (relay, job) = (new_relay(), each(OtherJob.all))
    (fay, fay_id) = invited("fay", if job is :director { :director } else { :member })
    relay.director.send(Server.course.set_marshal(relay.id, relay.ford, fay_id, true))
    _ = relay.enter_teams(29)
    _ = relay.enter(30, "Harbor Striders", if job is :captain { fay_id } else { none })
    tab = open_on_touch_screen(fay, relay.page("/points/{relay.ford}"), 390)
    reload_with_no_signal(tab)
    before = buttons(tab)
    restore_signal(tab)
    expect buttons(tab)[0] == before[0] and buttons(tab) == before
  })
}

test "no button moves as the runners come in and are sent off" {
  set_time_limit(3m)
  play(() => {
    relay = new_relay()
    _ = relay.enter_teams(12)
    tab = relay.marshal("mo", relay.mill).0.open_tab(relay.page("/points/{relay.mill}"))

    // It's tall enough that no step has to scroll.
    tab.resize(each(820, 320, 360, 390, 768, 1280), 1400)
    before = buttons(tab)
    for bib in [11, 12, 1, 0, 2, 3, 4, 5, 6, 7, 8, 9, 10] {
      tab.click(if bib == 0 { "Send off 9 runners" } else { css(".tile:nth-child({bib})") })
      wait(1s)
      expect buttons(tab)[0] == before[0] and buttons(tab) == before
    }

    expect tab.count(css(".tile.saved")) == 12
  })
}
