// On an open desk, only scrolling, resizing or a change to the setup moves a team's button.
import calls { Seen }
import test_tabs { BoundingBox, BrowserTab, becomes_true, css, wait }
import server/scenarios
import ./course
import ./desk
import ./desk_fixtures { open_desk, open_on_touch_screen, reload_with_no_signal }
import ./fixtures { arrival, new_relay, relay_of, send_off, set_clock }
import ./main { play }
import ./people { invited }
import ./queries
import ./times

with scenarios, test_tabs

fn buttons(tab: BrowserTab) -> List<BoundingBox> { tab.bounding_boxes(css(".tile")) }

fn restore_signal(tab: BrowserTab) {
  tab.set_network(:ok)
  expect becomes_true(1m, () => tab.is_visible("Standings"))
}

type OtherJob = nothing | director | captain

test "no button moves when the signal comes back, whatever the marshal's other job" {
  set_time_limit(2m)
  play(() => {
    (relay, job) = (new_relay(), each(OtherJob.all))
    (fay, fay_id) = invited("fay", if job is :director { :director } else { :member })
    relay.director.send(Server.course.set_marshal(relay.id, relay.ford, fay_id, true))
    _ = relay.enter_teams(29)
    _ = relay.enter(30, "Harbor Striders", if job is :captain { fay_id } else { none })
    tab = open_on_touch_screen(fay, relay.page("/points/{relay.ford}"), 390)
    reload_with_no_signal(tab)
    before = buttons(tab)
    restore_signal(tab)
    expect buttons(tab)[0] == before[0] and buttons(tab) == before
  })
}

test "no button moves as the runners come in and are sent off" {
  set_time_limit(3m)
  play(() => {
    relay = relay_of(12)
    tab = open_desk(relay, relay.mill)

    // It's tall enough that no step has to scroll.
    tab.resize(each(820, 320, 360, 390, 768, 1280), 1400)
    before = buttons(tab)
    for bib in [11, 12, 1, 0, 2, 3, 4, 5, 6, 7, 8, 9, 10] {
      tab.click(if bib == 0 { "Send off 9 runners" } else { css(".tile:nth-child({bib})") })
      wait(1s)
      expect buttons(tab)[0] == before[0] and buttons(tab) == before
    }

    expect tab.count(css(".tile.saved")) == 12
  })
}

// ## At any width, whatever happens

// Does something to an open desk, and notes the widths at which that moves or resizes a button.
type Watch { tab: BrowserTab, places: List<List<BoundingBox>>, moves: List<Text> = [] }

fn widths() -> List<Int> { List.filled_by(49, index => 320 + 20 * index) }

fn places_at_each_width(tab: BrowserTab) -> List<List<BoundingBox>> {
  widths().map(width => {
    tab.resize(width, 1600)
    buttons(tab)
  })
}

fn Watch.new(tab: BrowserTab) -> Watch { Watch { tab, places: places_at_each_width(tab) } }

fn Watch.after(edit self, what: Str) {
  wait(2s)
  places = places_at_each_width(@tab)
  var moved = List<Text>()
  for index, width in widths() {
    if places[index] != @places[index] { moved.push("{width}") }
  }

  if not moved.is_empty() { @moves.push("{what}, at {moved.join(" ")}") }
  @places = places
}

test "nothing that happens in a race moves a button, at any width" {
  set_time_limit(5m)
  play(() => {
    set_clock("05:50:00")
    (relay, has_every_job) = (new_relay(), each(true, false))
    (fay, fay_id) = invited("fay", if has_every_job { :director } else { :member })
    for point_id in [copy relay.ford, copy relay.mill, copy relay.harbor] {
      is_hers = has_every_job or point_id == relay.ford
      relay.director.send(Server.course.set_marshal(relay.id, point_id, fay_id, is_hers))
    }

    _ = relay.enter_teams(10)
    long_name = "The Harbor Striders and Friends of the Dale, Second Team"
    striders = relay.enter(11, long_name, if has_every_job { fay_id } else { none })
    page = relay.page("/points/{relay.ford}")
    tab = if has_every_job { open_on_touch_screen(fay, page, 390) } else { fay.open_tab(page) }

    var watch = Watch(tab)
    set_clock("09:00:00")
    watch.after("the start")
    set_clock("09:31:00")
    watch.after("the cutoff")
    for bib in [11, 10] { tab.click(css(".tile:nth-child({bib})")) }
    watch.after("two arrivals")
    tab.type("Bib", "11")
    tab.press("enter")
    watch.after("a refused bib")
    if has_every_job {
      fay.send(Server.queries.raise(relay.id, striders, arrival(relay.ford, striders), none, "No"))
      watch.after("a query")
    }

    tab.click("Nobody was sent off")
    watch.after("nobody sent off")
    fay.send(Server.times.amend(relay.id, send_off(relay.ford), Seen.of(:nobody_sent_off), none))
    set_clock("22:00:00")
    watch.after("a long race")

    reload_with_no_signal(tab)
    watch.after("a reload with no signal")
    tab.click("Send off 9 runners")
    for bib in 1..=9 { tab.click(css(".tile:nth-child({bib})")) }
    watch.after("taps with no signal")
    restore_signal(tab)
    expect becomes_true(1m, () => tab.count(css(".tile.saved")) == 11)
    watch.after("the signal's return")
    sent = fay.send(Server.desk.get(relay.id, relay.ford)).send_off.time
    fay.send(relay.amending(send_off(relay.ford), sent, none))
    watch.after("no send-off")
    expect tab.is_visible("No send-off is recorded")
    expect watch.moves == []
  })
}

// A page that gets shorter can't stay scrolled as far.
test "no button that's in view moves when the desk is scrolled to its end" {
  set_time_limit(3m)
  play(() => {
    relay = relay_of(each(3, 30))
    tab = open_desk(relay, relay.ford)
    tab.resize(each(390, 1280), 800)
    if each(true, false) { reload_with_no_signal(tab) } else { tab.set_network(:offline) }
    for bib in 1..=3 { tab.click(css(".tile:nth-child({bib})")) }
    wait(3s)
    tab.press_in(css("summary"), "enter")
    tab.scroll_by(css(".brand"), 0.0, 9_000.0)
    wait(1s)
    in_view = buttons(tab).filter(it => it.y + it.height > 0.0)

    tab.press_in(css("summary"), "enter")
    wait(1s)
    expect buttons(tab).filter(it => it.y + it.height > 0.0) == in_view
    restore_signal(tab)
    expect becomes_true(1m, () => tab.count(css(".unsaved-taps")) == 0)
    expect buttons(tab).filter(it => it.y + it.height > 0.0) == in_view
  })
}
