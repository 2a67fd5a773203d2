// A marshal's desk opens again with no signal.
import test_server
import test_tabs { BrowserTab, becomes_true, css, wait }
import server/scenarios
import ./closing
import ./course
import ./desk_fixtures { open_desk, reload_with_no_signal, wait_until }
import ./fixtures { Relay, arrival, at, new_wave_relay, relay_of, set_clock }
import ./main { play }
import ./people { id_of }
import ./review

with scenarios, test_tabs

const no_signal = "No signal. This may be out of date."

fn logged(relay: Relay) -> List<(Text, Moment?)> {
  relay.director.send(Server.review.log(relay.id)).map(it => (it.title, it.time))
}

test "a desk that's reloaded with no signal takes taps, which are saved once when it's back" {
  set_time_limit(2m)
  play(() => {
    set_clock("09:29:40")
    relay = relay_of(2)
    tab = open_desk(relay, relay.ford)
    expect not tab.is_visible(no_signal)
    reload_with_no_signal(tab)
    expect tab.is_visible(no_signal) and tab.texts(css(".tile span")) == ["Otters", "Hares"]
    wait_until("09:29:55")
    tab.click("2 Hares arrived")
    wait_until("09:30:02")
    tab.click("Send off 1 runner")

    tab.reload()
    expect tab.texts(css(".tile.unsaved > *")) == ["2", "Hares", "9:29:55 AM"]
    tab.hide()  // A desk that's in view would draw each of these seconds.
    scenarios.wait(25m)
    tab.show()
    tab.set_network(:ok)
    expect becomes_true(
      1m,
      () => tab.count(css(".tile.saved")) == 1 and tab.is_visible("1 of 2 have arrived"),
    )
    wait(10s)
    expect not tab.is_visible(no_signal) and tab.address() == relay.page("/points/{relay.ford}")
    expect logged(relay).sorted_by(it => it.0)
      == [("Hares at Ford", some(at("09:29:55"))), ("Send-off at Ford", some(at("09:30:02")))]
  })
}

test "it has the teams and times as last heard, and its buttons stay put when the signal is back" {
  set_time_limit(2m)
  play(() => {
    relay = relay_of(2)
    tab = open_desk(relay, relay.ford)
    tab.resize(390, 500)
    otters = arrival(relay.ford, relay.team_id("Otters"))
    relay.director.send(relay.correcting(otters, none, at("08:50:00")))
    _ = relay.enter(3, "Snails")
    expect becomes_true(5s, () => tab.count(css(".tile")) == 3)
    reload_with_no_signal(tab)
    _ = relay.enter(4, "Owls")
    expect tab.texts(css(".tile span")) == ["Otters", "Hares", "Snails"]
    expect tab.texts(css(".tile.saved small")) == ["8:50:00 AM"]

    tab.scroll_by(css(".clock"), 0.0, each(0.0, 150.0))
    wait(1s)
    button = tab.bounding_box("2 Hares arrived")
    tab.set_network(:ok)
    expect becomes_true(1m, () => not tab.is_visible(no_signal))
    expect tab.count(css(".tile")) == 4 and tab.bounding_box("2 Hares arrived") == button
  })
}

test "it doesn't wait for a signal that carries nothing" {
  set_time_limit(2m)
  play(() => {
    relay = relay_of(2)
    tab = open_desk(relay, relay.ford)
    tab.set_network(:lost_request(test_server.every_time), only: "/_calls/")
    tab.reload()
    expect becomes_true(2500ms, () => tab.is_visible(no_signal))
  })
}

test "with no signal, it's reached from another screen too" {
  set_time_limit(2m)
  play(() => {
    relay = relay_of(2)
    tab = open_desk(relay, relay.ford)
    tab.click("Standings")
    tab.set_network(:offline)
    if each(false, true) {
      tab.reload()
      expect becomes_true(10s, () => tab.is_visible("Your desk at Ford, in Dale Relay"))
      tab.click("Your desk at Ford, in Dale Relay")
    } else {
      tab.click(css(".race-tabs a", text: "Ford"))
    }

    expect becomes_true(10s, () => tab.is_visible(no_signal) and tab.is_enabled("1 Otters arrived"))
  })
}

type Ending = sign_out | sign_out_with_no_signal | stood_down | race_deleted

test "it doesn't open that way after a sign-out, or once the phone has heard that the job is over" {
  set_time_limit(3m)
  play(() => {
    relay = relay_of(2)
    tab = open_desk(relay, relay.ford)
    reload_with_no_signal(tab)
    expect tab.is_visible(no_signal)
    ending = each(Ending.all)
    if ending is :stood_down {
      fay_id = id_of(relay.director, "fay")
      relay.director.send(Server.course.set_marshal(relay.id, relay.ford, fay_id, false))
    }

    if ending is :race_deleted {
      relay.director.send(Server.closing.delete(relay.id, "Dale Relay"))
    }

    if ending is not :sign_out_with_no_signal { tab.set_network(:ok) }
    wait(10s)
    if ending is :sign_out | :sign_out_with_no_signal { tab.click("Sign out") }
    wait(5s)

    tab.set_network(:offline)
    for rest in ["", "/kept"] {
      tab.visit(relay.page("/points/{relay.ford}{rest}"))
      wait(5s)
      expect tab.is_visible("The server can't be reached. Please try again.")
      expect not tab.screen().contains("Otters") and not tab.screen().contains("Your desk")
    }
  })
}

test "a marshal is told if the phone has no room for the desk" {
  play(() => {
    relay = relay_of(2)
    tab = open_desk(relay, relay.ford)
    warning = "This phone can't store the desk, so don't reload it with no signal."
    expect not tab.is_visible(warning)
    tab.set_storage_full(true)
    _ = relay.enter(3, "Snails")
    expect becomes_true(5s, () => tab.is_visible(warning))
  })
}

test "with or without a signal, a desk marks a team until its wave goes, and still takes its tap" {
  set_time_limit(2m)
  play(() => {
    set_clock("07:04:40")
    relay = new_wave_relay().relay
    for (bib, name, wave, starts) in [
      (4, "Foxes", "Late", "07:15:00"), (5, "Snails", "Soon", "07:05:05"),
    ] {
      _ = relay.enter(bib, name, wave_id: relay.director.send(relay.adding_wave(wave, starts)))
    }

    tab = open_desk(relay, relay.mill)
    if each(false, true) { reload_with_no_signal(tab) }
    wait_until("07:05:00")
    expect tab.texts(css(".tile small")) == ["", "", "", "Not started", "Not started"]
    tab.click("4 Foxes arrived")
    wait_until("07:05:05")
    expect tab.texts(css(".tile small")) == ["", "", "", "7:05:00 AM", ""]

    tab.set_network(:ok)
    expect becomes_true(1m, () => logged(relay) == [("Foxes at Mill", some(at("07:05:00")))])
  })
}

// ## What an earlier release left on a phone
//
// Commit ed97998 stored these, with ids in place of the words in capitals. The Otters have a time
// at Ford, and the Hares' tap is unsent.

const stored_desk: Str = embed "../test/left_on_a_phone/desk.json"
const stored_tap: Str = embed "../test/left_on_a_phone/tap.json"

fn with_ids(relay: Relay, stored: Str) -> Text {
  stored
    .replace("RACE", relay.id)
    .replace("FORD", relay.ford)
    .replace("OTTERS", relay.team_id("Otters"))
    .replace("HARES", relay.team_id("Hares"))
}

// The releases before that one stored less.
fn without_newer_fields(stored: Str) -> Text {
  (starts, latest) =
    (`"deficit":0,"starts":"2027-03-01T06:00:00.000Z"`, `,"latest":"2027-03-01T08:50:00.000Z"`)
  expect stored.contains(starts) and stored.contains(latest)
  stored.replace(starts, `"deficit":0`).replace(latest, "")
}

test "a desk that an earlier release kept still opens, and the tap that it left is sent" {
  set_time_limit(2m)
  play(() => {
    set_clock("09:02:00")
    relay = relay_of(2)
    tab = open_desk(relay, relay.ford)
    tab.set_network(:offline)
    stored = if each(false, true) { without_newer_fields(stored_desk) } else { Text(stored_desk) }
    tab.store(:local, with_ids(relay, "desk RACE FORD"), with_ids(relay, stored))
    reload_with_no_signal(tab)
    expect tab.is_visible(no_signal) and tab.is_enabled("2 Hares arrived")
    expect tab.texts(css(".tile.saved > *")) == ["1", "Otters", "8:50:00 AM"]

    tap_key = with_ids(relay, "tap 2027-03-01T09:01:03.064892Z RACE FORD HARES")
    tab.store(:unsent, tap_key, with_ids(relay, stored_tap), is_heard: false)
    reload_with_no_signal(tab)
    expect tab.texts(css(".tile.unsaved > *")) == ["2", "Hares", "9:01:03 AM"]
    tab.set_network(:ok)
    expect becomes_true(1m, () => logged(relay) == [("Hares at Ford", some(at("09:01:03")))])
  })
}
