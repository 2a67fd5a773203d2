// Whatever the signal does, the server ends up with just the taps that the marshal has kept.
import test_server { NetworkMode }
import test_tabs { BrowserTab, becomes_true, css, wait }
import server/scenarios
import ./desk_fixtures { open_desk, send_taps, tap }
import ./fixtures { Relay, relay_of }
import ./main { play }

with scenarios, test_tabs

fn open_second_tab(relay: Relay) -> BrowserTab {
  test_tabs.open_tab(relay.page("/points/{relay.ford}"), browser: "fay")
}

// A request that was held up may land after the phone has finished sending.
fn settle(tab: BrowserTab) {
  send_taps(tab)
  wait(10s)
}

const faults: List<NetworkMode> = [
  :offline,
  :lost_request(test_server.every_time),
  :lost_reply(test_server.every_time),
]

// A call is tried for 30 seconds, so one wait is inside that and the other is past it.
test "a discarded tap never stays on record, and the taps around it do" {
  set_time_limit(5m)
  play(() => {
    relay = relay_of(2)
    tab = open_desk(relay, relay.ford)
    tab.set_network(faults[each(0..faults.size)])
    _ = tap(tab, "2 Hares")
    otters = tap(tab, "1 Otters")
    wait(each(3s, 45s))
    tab.click(css("summary"))
    tab.click("Discard Hares at Ford")

    hares = if each(false, true) { some(tap(tab, "2 Hares")) } else { none }
    if each(false, true) {
      tab.set_allowed(:dialogs, true)
      tab.reload()
    }

    settle(tab)
    expect relay.arrivals(relay.ford) == [some(otters), hares]
  })
}

test "a tap is sent by whichever tab is left, even if the device has no room for that tab's own" {
  set_time_limit(5m)
  play(() => {
    relay = relay_of(2)
    first = open_desk(relay, relay.ford)
    second = open_second_tab(relay)
    first.set_network(faults[each(0..faults.size)])
    hares = tap(first, "2 Hares")
    second.set_storage_full(each(false, true))
    otters = tap(second, "1 Otters")
    first.close()
    expect second.count(css(".tile:disabled")) == 2
    settle(second)
    expect relay.arrivals(relay.ford) == [some(otters), some(hares)]
  })
}

test "a tap that's discarded in one tab isn't saved by another" {
  set_time_limit(5m)
  play(() => {
    relay = relay_of(2)
    first = open_desk(relay, relay.ford)
    tabs = [copy first, open_second_tab(relay)]
    first.set_network(faults[each(0..faults.size)])
    _ = tap(first, "2 Hares")
    wait(each(8s, 33s))
    discarding = copy tabs[each(0, 1)]
    discarding.click(css("summary"))
    discarding.click("Discard Hares at Ford")
    settle(first)
    expect relay.arrivals(relay.ford) == [none, none]
  })
}

// A browser that's killed can lose its latest writes, which come back a moment after the page
// opens.
test "a tap is sent when it comes back after a crash" {
  set_time_limit(5m)
  play(() => {
    relay = relay_of(2)
    tab = open_desk(relay, relay.ford)
    tab.set_network(:offline)
    otters = tap(tab, "1 Otters")
    key = copy tab.stored_keys(:unsent)[0]
    stored = tab.stored(:unsent, key)
    tab.store(:unsent, key, none, is_heard: false)
    tab.set_allowed(:dialogs, true)
    tab.reload()
    tab.set_network(:ok)
    expect becomes_true(1m, () => tab.is_visible("1 Otters arrived"))
    tab.store(:unsent, key, stored)
    settle(tab)
    expect relay.arrivals(relay.ford) == [some(otters), none]
  })
}
