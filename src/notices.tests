// A notice hides nothing that a marshal needs, and a touch on one presses nothing else.
import test_server
import test_tabs { BoundingBox, BrowserTab, css, wait }
import server/scenarios
import ./desk_fixtures { open_on_touch_screen, reload_with_no_signal, send_taps }
import ./fixtures { Relay, relay_of, set_clock }
import ./main { play }

with scenarios, test_tabs

fn notice() -> Text { css("#notices > *") }
fn list() -> Text { css(".unsaved-taps") }

// There are 30 teams, and the first three are tapped with no signal.
fn tap_three(width: Int) -> (Relay, BrowserTab) {
  relay = relay_of(30)
  (fay, _) = relay.marshal("fay", relay.ford)
  tab = open_on_touch_screen(fay, relay.page("/points/{relay.ford}"), width)
  tab.set_network(:offline)
  for team in ["1 Otters", "2 Hares", "3 Owls"] { tab.tap("{team} arrived") }
  wait(15s)
  (relay, tab)
}

// Touches whatever is at this point of the window.
fn touch(tab: BrowserTab, x: F64, y: F64) {
  page = tab.bounding_box(css("html"))
  tab.finger_down(css("html"), x - page.x, y - page.y)
  tab.finger_up()
}

// A browser takes a touch that's just beside a button to be meant for it.
fn is_near(box: BoundingBox, x: F64, y: F64) -> Bool {
  box.overlaps(BoundingBox { x: x - 12.0, y: y - 12.0, width: 24.0, height: 24.0 })
}

// That's right up to its edges, and everywhere but its own buttons.
fn touch_all_over(tab: BrowserTab, box: BoundingBox) {
  own_buttons = tab.bounding_boxes(css("#notices button"))
  for row in 0..=3 {
    for column in 0..=9 {
      x = box.x + 1.0 + (box.width - 2.0) * F64(column) / 9.0
      y = box.y + 1.0 + (box.height - 2.0) * F64(row) / 3.0
      if not own_buttons.any(it => is_near(it, x, y)) { touch(tab, x, y) }
    }
  }
}

test "touches on the notice that the page is waiting discard no time, and record none" {
  set_time_limit(3m)
  play(() => {
    (relay, tab) = tap_three(390)
    expect tab.has_text(notice(), "Waiting for the server")
    for is_open in [true, false] {
      tab.press_in(css("summary"), "enter")
      expect tab.texts(css(".unsaved-taps p")).size == if is_open { 3 } else { 0 }
      touch_all_over(tab, tab.bounding_box(notice()))
      expect tab.texts(css(".tile.unsaved strong")) == ["1", "2", "3"]
      expect not tab.bounding_box(notice()).overlaps(tab.bounding_box(list()))
    }

    tab.tap("30 Team 30 arrived")
    expect tab.is_visible(notice())
    send_taps(tab)
    expect relay.bibs_arrived(relay.ford) == [1, 2, 3, 30]
  })
}

// The middle of the strip of the page that's left between the bar and the notices.
fn clear_height(tab: BrowserTab) -> F64 {
  bar = tab.bounding_box(css(".shell > header"))
  (max(0.0, bar.y + bar.height) + tab.bounding_box(css("#notices")).y) / 2.0
}

fn scroll(tab: BrowserTab, by: F64) {
  tab.scroll_by(css(".brand"), 0.0, by)
  wait(200ms)
}

type Trouble = waiting | failed_save | reloaded

test "on any screen, no notice covers the list, presses a button or keeps a team out of reach" {
  set_time_limit(5m)
  play(() => {
    set_clock("09:31:00")
    (width, height, trouble) = each(
      (390, 800, Trouble.failed_save),
      (390, 800, Trouble.reloaded),
      (320, 568, Trouble.reloaded),
      (820, 1000, Trouble.waiting),
      (800, 360, Trouble.failed_save),
      (1280, 800, Trouble.reloaded),
    )
    (relay, tab) = tap_three(width)
    for bib in 4..=9 { tab.tap("{bib} Team {bib} arrived") }
    match trouble {
      :waiting => {}
      :failed_save => {
        tab.tap("Nobody was sent off")
        wait(40s)
      }
      :reloaded => reload_with_no_signal(tab)
    }

    tab.resize(width, height)
    for bib in [10, 30] {
      tab.press_in(css("summary"), "enter")
      wait(200ms)
      expect not tab.bounding_box(css("#notices")).overlaps(tab.bounding_box(list()))

      // This puts a row of teams just above the notices, and the next one under them.
      button = css(".tile:nth-child({bib})")
      box = tab.bounding_box(button)
      scroll(tab, box.y + box.height + 1.0 - tab.bounding_box(css("#notices")).y)
      before = tab.texts(css(".tile.unsaved strong"))
      touch_all_over(tab, tab.bounding_box(css("#notices")))
      expect tab.texts(css(".tile.unsaved strong")) == before

      scroll(tab, tab.bounding_box(button).y + box.height / 2.0 - clear_height(tab))
      touch(tab, box.x + box.width / 2.0, clear_height(tab))
      expect tab.texts(css(".tile.unsaved strong")) == before + ["{bib}"]
    }

    send_taps(tab)
    expect relay.bibs_arrived(relay.ford) == [1, 2, 3, 4, 5, 6, 7, 8, 9, 10, 30]
    if trouble is :failed_save {
      wait(1s)
      left = tab.bounding_box(css("#notices"))
      expect (left.y + left.height).round() == F64(height)  // The list has gone from under it.
    }
  })
}

test "a notice keeps clear of the list on another screen too, and can be dismissed" {
  set_time_limit(2m)
  play(() => {
    (_, tab) = tap_three(390)
    tab.set_network(:lost_request(test_server.every_time), only: "times/record")
    tab.set_allowed(:dialogs, true)
    tab.visit("/")
    wait(10s)
    for _ in 0..2 {
      tab.tap(css("summary"))
      wait(1s)
      expect not tab.bounding_box(css("#notices")).overlaps(tab.bounding_box(list()))
    }

    shown = tab.count(notice())
    tab.tap(css("#notices > :first-child button"))
    expect tab.count(notice()) == shown - 1 and tab.is_visible(list())
  })
}
