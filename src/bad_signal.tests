// Whatever the signal does, the server ends up with just the taps that the marshal has kept.
import test_server { NetworkMode }
import test_tabs { BrowserTab, becomes_true, css, wait }
import server/scenarios
import ./desk
import ./fixtures { Relay, new_relay }
import ./main { play }

with scenarios, test_tabs

fn open_desk() -> (Relay, BrowserTab) {
  relay = new_relay()
  _ = (relay.enter(1, "Otters"), relay.enter(2, "Hares"))
  (fay, _) = relay.marshal("fay", relay.ford)
  (relay, fay.open_tab(relay.page("/points/{relay.ford}"), browser: "phone"))
}

fn open_second_tab(relay: Relay) -> BrowserTab {
  test_tabs.open_tab(relay.page("/points/{relay.ford}"), browser: "phone")
}

// Taps in the middle of a second, and returns that second.
fn tap(tab: BrowserTab, team: Str) -> Moment {
  wait(Clock.now().round_up(1s) + 500ms - Clock.now())
  tapped = Clock.now().round_down(1s)
  tab.click("{team} arrived")
  tapped
}

// The times at Ford, once the phone has nothing left to send and any late request has landed.
fn settled_times(relay: Relay, tab: BrowserTab) -> List<Moment?> {
  tab.set_network(:ok)
  expect becomes_true(1m, () => tab.stored_keys(:unsent).all(key => not key.starts_with("tap")))
  wait(10s)
  relay.director.send(Server.desk.get(relay.id, relay.ford)).teams.map(team => team.arrival.time)
}

const faults: List<NetworkMode> = [
  :offline,
  :lost_request(test_server.every_time),
  :lost_reply(test_server.every_time),
]

// A call is tried for 30 seconds, so one wait is inside that and the other is past it.
test "a discarded tap never stays on record, and the taps around it do" {
  set_time_limit(5m)
  play(() => {
    (relay, tab) = open_desk()
    tab.set_network(faults[each(0..faults.size)])
    _ = tap(tab, "2 Hares")
    otters = tap(tab, "1 Otters")
    wait(each(3s, 45s))
    tab.click(css("summary"))
    tab.click("Discard Hares at Ford")

    hares = if each(false, true) { some(tap(tab, "2 Hares")) } else { none }
    if each(false, true) {
      tab.set_allowed(:dialogs, true)
      tab.reload()
    }

    expect settled_times(relay, tab) == [some(otters), hares]
  })
}

test "a tap is sent by whichever tab is left, even if the device has no room for that tab's own" {
  set_time_limit(5m)
  play(() => {
    (relay, first) = open_desk()
    second = open_second_tab(relay)
    first.set_network(faults[each(0..faults.size)])
    hares = tap(first, "2 Hares")
    second.set_storage_full(each(false, true))
    otters = tap(second, "1 Otters")
    first.close()
    expect second.count(css(".tile:disabled")) == 2
    expect settled_times(relay, second) == [some(otters), some(hares)]
  })
}

test "a tap that's discarded in one tab isn't saved by another" {
  set_time_limit(5m)
  play(() => {
    (relay, first) = open_desk()
    tabs = [copy first, open_second_tab(relay)]
    first.set_network(faults[each(0..faults.size)])
    _ = tap(first, "2 Hares")
    wait(each(8s, 33s))
    discarding = copy tabs[each(0, 1)]
    discarding.click(css("summary"))
    discarding.click("Discard Hares at Ford")
    expect settled_times(relay, first) == [none, none]
  })
}

// A browser that's killed can lose its latest writes, which come back a moment after the page
// opens.
test "a tap is sent when it comes back after a crash" {
  set_time_limit(5m)
  play(() => {
    (relay, tab) = open_desk()
    tab.set_network(:offline)
    otters = tap(tab, "1 Otters")
    key = copy tab.stored_keys(:unsent)[0]
    stored = tab.stored(:unsent, key)
    tab.store(:unsent, key, none, is_heard: false)
    tab.set_allowed(:dialogs, true)
    tab.reload()
    tab.set_network(:ok)
    expect becomes_true(1m, () => tab.is_visible("1 Otters arrived"))
    tab.store(:unsent, key, stored)
    expect settled_times(relay, tab) == [some(otters), none]
  })
}
