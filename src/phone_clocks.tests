// Every leg is timed between two marshals' phones, whose own clocks may be wrong. A page always has
// the scene's clock, so here it's the server that's given another, which is the true time.
import test_server
import test_tabs { BrowserTab, becomes_true, css, wait }
import server/scenarios
import ./desk_fixtures { open_desk, reload_with_no_signal, send_taps, tap }
import ./fixtures { Relay, at, relay_of }
import ./main { play_on, run_server }
import ./splits

with scenarios, test_tabs, Phones = PhoneError {}

type PhoneError { ahead: Duration = 0s }
locked port Phones = PhoneError { error, add }

fn PhoneError.error(self) -> Duration { @ahead }
fn PhoneError.add(edit self, by: Duration) { @ahead += by }

fn true_time() -> Moment { Clock.now() - Phones.error() }

type TrueClock {}

TrueClock is Clock {
  forward monotonic, monotonic_micros

  fn now(self) -> Moment { true_time() }
}

fn server_with_true_clock() -> u8 {
  with Clock = TrueClock {} { run_server() }
}

fn put_phones_forward(by: Duration) {
  scenarios.move_clock(by)
  Phones.add(by)
}

// What can happen to a phone's clocks. While it sleeps, the one that can't be set stands still.
type Upset = nothing | set_forward | set_back | sleep

fn Upset.happen(self) {
  match self {
    :nothing => {}
    :set_forward => put_phones_forward(10m)
    :set_back => put_phones_forward(-7m)
    :sleep => scenarios.move_clock(3m)
  }
}

fn play(scene: fn()) { play_on(server_with_true_clock, scene) }

// Gives the desk at Ford on a phone whose requests for the server's time meet this fault.
fn open_with_clock_fault(relay: Relay, fault: test_server.NetworkMode) -> BrowserTab {
  tab = relay.marshal("fay", relay.ford).0.open_tab(relay.page(""))
  tab.set_network(fault, only: "server_time")
  tab.visit(relay.page("/points/{relay.ford}"))
  tab
}

// Returns the second of the tap, as it truly was.
fn tap_otters(tab: BrowserTab) -> Moment { tap(tab, "1 Otters") - Phones.error() }

test "a leg between a phone that's fast and one that's slow gets its true time" {
  set_time_limit(2m)
  play(() => {
    (relay, error) = (relay_of(1), each(7s, -10m, 13h))
    put_phones_forward(error)
    mill = open_desk(relay, relay.mill, marshal: "mo")
    mill.click("Nobody was sent off")  // Mill's cutoff has gone by.
    wait(1s)
    began = tap_otters(mill)
    mill.close()

    put_phones_forward(error * -2)
    ford = open_desk(relay, relay.ford)
    wait(5s)
    ended = tap_otters(ford)
    legs = relay.director.send(Server.splits.get(relay.id, relay.team_id("Otters"))).splits
    expect legs.map(it => it.time)
      == [some((began - at("06:00:00")).seconds()), some((ended - began).seconds()), none]
  })
}

test "a wrong phone keeps the true time once its signal has gone" {
  set_time_limit(2m)
  play(() => {
    relay = relay_of(1)
    put_phones_forward(each(10m, -10m))
    tab = open_desk(relay, relay.ford)
    tab.set_network(:offline)
    wait(35s)
    tapped = tap_otters(tab)
    send_taps(tab)
    expect relay.arrivals(relay.ford) == [some(tapped)]
  })
}

test "a phone whose clock is changed while it has no signal still gives the true time" {
  set_time_limit(2m)
  play(() => {
    relay = relay_of(1)
    tab = open_desk(relay, relay.ford)
    tab.set_network(:offline)
    put_phones_forward(each(-10m, 10m))
    tapped = tap_otters(tab)
    wait(20s)
    send_taps(tab)
    expect relay.arrivals(relay.ford) == [some(tapped)]
  })
}

test "a tap has its true time, whatever a phone's clocks do just before it and after it" {
  set_time_limit(5m)
  play(() => {
    relay = relay_of(1)
    tab = open_desk(relay, relay.ford)
    tab.set_network(:offline)
    each(Upset.all).happen()
    tapped = tap_otters(tab)
    wait(3s)
    each(Upset.all).happen()
    send_taps(tab)
    expect relay.arrivals(relay.ford) == [some(tapped)]
  })
}

test "a wrong phone's desk shows and saves the true time after reloads with no signal" {
  set_time_limit(2m)
  play(() => {
    relay = relay_of(1)
    put_phones_forward(each(10m, -4h))  // The second is before the race's start.
    tab = open_desk(relay, relay.ford)
    reload_with_no_signal(tab)
    expect tab.texts(css(".clock strong"))[0].starts_with("9:00:0")
    tapped = tap_otters(tab)
    reload_with_no_signal(tab)
    send_taps(tab)
    expect relay.arrivals(relay.ford) == [some(tapped)]
  })
}

test "a tap has its true time if a phone's clocks are upset before such a reload, or after the tap" {
  set_time_limit(5m)
  play(() => {
    relay = relay_of(1)
    tab = open_desk(relay, relay.ford)
    tab.set_network(:offline)
    (upset, is_before) = (each(Upset.set_forward, Upset.set_back, Upset.sleep), each(true, false))
    if is_before { upset.happen() }
    reload_with_no_signal(tab)
    tapped = tap_otters(tab)
    if not is_before { upset.happen() }
    send_taps(tab)
    expect relay.arrivals(relay.ford) == [some(tapped)]
  })
}

test "a tap that's made before a wrong phone has heard the server's time is put right" {
  set_time_limit(2m)
  play(() => {
    relay = relay_of(1)
    put_phones_forward(each(10m, -10m))
    tab = open_with_clock_fault(relay, :lost_request(1_000))
    tapped = tap_otters(tab)
    wait(10s)
    if each(false, true) {
      tab.set_allowed(:dialogs, true)
      tab.reload()
    }

    tab.set_network(:ok)
    expect becomes_true(1m, () => tab.count(css(".tile.saved")) == 1)
    expect relay.arrivals(relay.ford) == [some(tapped)] and tab.stored_keys(:unsent).is_empty()
  })
}

test "such a tap isn't sent if it's discarded while the phone is asking the time" {
  set_time_limit(2m)
  play(() => {
    relay = relay_of(1)
    put_phones_forward(10m)
    tab = open_with_clock_fault(relay, :lost_request(1_000))
    _ = tap_otters(tab)
    wait(3s)
    tab.click(css("summary", text: "1 time is kept on this device until saved."))
    tab.click("Discard Otters at Ford")
    tab.set_network(:ok)
    wait(20s)
    expect relay.arrivals(relay.ford)[0] is none and tab.stored_keys(:unsent).is_empty()
  })
}

test "a tap that an earlier release left on the device is sent with its time as it is" {
  set_time_limit(2m)
  play(() => {
    relay = relay_of(1)
    put_phones_forward(10m)
    tab = open_desk(relay, relay.ford)
    tab.set_network(:offline)
    tapped = tap_otters(tab)
    key = copy tab.stored_keys(:unsent)[0]
    stored = tab.stored(:unsent, key) else ""
    expect stored.contains(`,"is_by_own_clock":false`)
    tab.store(:unsent, key, stored.replace(`,"is_by_own_clock":false`, ""))
    tab.set_allowed(:dialogs, true)
    tab.reload()
    send_taps(tab)
    expect relay.arrivals(relay.ford) == [some(tapped)]
  })
}

test "a slow reply doesn't put a right phone wrong" {
  set_time_limit(2m)
  play(() => {
    relay = relay_of(1)
    tab = open_with_clock_fault(relay, :late_reply(each(1500ms, 4s)))
    wait(5s)
    tapped = tap_otters(tab)
    expect relay.arrivals(relay.ford) == [some(tapped)]
  })
}

test "a desk follows the true time when its phone's clock is changed, even by a slow reply" {
  set_time_limit(2m)
  play(() => {
    relay = relay_of(1)
    tab = open_desk(relay, relay.ford)
    delay = each(0s, 2s)
    tab.set_network(:late_reply(delay), only: "server_time")
    put_phones_forward(each(10m, -10m))
    wait(2s + delay)
    tapped = tap_otters(tab)
    expect relay.arrivals(relay.ford)[0] is some(saved) and tapped - delay <= saved <= tapped
  })
}

test "the form for typing a time in begins at the true time" {
  set_time_limit(2m)
  play(() => {
    relay = relay_of(1)
    put_phones_forward(-10m)
    tab = open_desk(relay, relay.ford)
    tab.click("Type in Otters at Ford")
    expect tab.value("Time") == "2027-03-01T09:00"
  })
}

test "a spectator's wrong phone still knows which waves have gone" {
  play(() => {
    relay = fixtures.new_wave_relay().relay
    _ = relay.director.send(relay.moving_mills_cutoff(none))
    _ = relay.director.send(relay.moving_wave("Fast", "09:30:00"))
    put_phones_forward(each(1h, -4h))
    tab = test_tabs.open_tab(relay.page(""))
    wait(1s)
    expect tab.texts(css(".team-status"))[..2]
      == ["Incomplete · Out on leg 1", "Incomplete · Starts at 9:30 AM"]
  })
}
