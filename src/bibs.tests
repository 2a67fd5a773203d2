// A typed bib records only the team that the marshal chose.
import test_tabs { BrowserTab, becomes_true, css, wait }
import server/scenarios
import ./desk_fixtures { open_desk, reload_with_no_signal, send_taps }
import ./fixtures { Relay, arrival, at, relay_of, set_clock }
import ./main { play }
import ./times

with scenarios, test_tabs

// There are 12 teams, and the Otters have arrived. The marshal touches the field just this once.
fn ready_to_type(is_kept: Bool) -> (Relay, BrowserTab) {
  relay = relay_of(12)
  otters = arrival(relay.ford, relay.team_id("Otters"))
  relay.marshal("max", relay.ford).0.send(Server.times.record(relay.id, otters, at("08:00:00")))
  tab = open_desk(relay, relay.ford)
  tab.resize(390, 800)
  if is_kept { reload_with_no_signal(tab) }
  tab.click("Bib")
  (relay, tab)
}

fn press_keys(tab: BrowserTab, keys: Str) {
  for key in keys.chars { tab.press("{key}") }
}

test "a refused bib isn't joined to the next, and its refusal moves no button" {
  set_time_limit(2m)
  play(() => {
    (relay, tab) = ready_to_type(each(false, true))
    buttons = tab.bounding_boxes(css(".tile"))
    var places = List<List<test_tabs.BoundingBox>>()
    for (refused, why, next) in [
      ("1", "Otters has already arrived.", "2"),
      ("99", "No team has bib 99.", "3"),
    ] {
      press_keys(tab, refused)
      tab.press("enter")
      expect tab.is_visible(why)
      places.push(tab.bounding_boxes(css(".tile")))
      press_keys(tab, next)
      tab.press("enter")
      expect tab.texts(css(".tile:disabled strong")).last() == next and not tab.is_visible(why)
      places.push(tab.bounding_boxes(css(".tile")))
    }

    expect places.all(it => it == buttons)
    send_taps(tab)
    expect relay.bibs_arrived(relay.ford) == [1, 2, 3]
  })
}

table Keys | text: Str {
  one      | "1"
  two      | "2"
  twelve   | "12"
  padded   | "02"
  unknown  | "99"
  zero     | "0"
  mistyped | "1x"
  fraction | "1.5"
  huge     | "99999999999999999999"
  nothing  | ""
}

data Typed { keys: Keys, by_button: Bool }

test "each bib that's typed is recorded or refused by itself, whatever came before" (
  entries: [Typed; 6],
  is_kept: Bool,
) {
  set_time_limit(3m)
  play(() => {
    (relay, tab) = ready_to_type(is_kept)
    buttons = tab.bounding_boxes(css(".tile"))
    var arrived: List<Int> = [1]
    for entry in entries {
      if entry.keys is :nothing { wait(1s) }  // Any sooner, and it's the rest of a double press.
      press_keys(tab, entry.keys.text)
      if entry.by_button { tab.tap("Arrived") } else { tab.press("enter") }
      chosen = entry.keys.text.to_int() else 0
      is_refused = not (1 <= chosen <= 12) or arrived.has(chosen)
      if not is_refused { arrived.push(chosen) }
      expect tab.texts(css(".tile:disabled strong")) == arrived.sorted().map(bib => "{bib}")
      expect tab.count(css(".by-bib .field-error")) == if is_refused { 1 } else { 0 }
      expect tab.value("Bib") == "" and tab.bounding_boxes(css(".tile")) == buttons
      if entry.by_button and not is_refused { tab.tap("Bib") }
      expect tab.is_focused("Bib")
    }

    send_taps(tab)
    expect relay.bibs_arrived(relay.ford) == arrived.sorted()
  })
}

test "a double press of Enter records one team, and leaves the field ready for the next" {
  play(() => {
    (relay, tab) = ready_to_type(false)
    for key in ["2", "enter", "enter", "3", "enter"] { tab.press(key) }
    send_taps(tab)
    expect relay.bibs_arrived(relay.ford) == [1, 2, 3]
  })
}

test "a bib that's entered before the start isn't joined to the first runner's" {
  play(() => {
    set_clock("05:59:50")
    relay = relay_of(12)
    tab = open_desk(relay, relay.ford)
    tab.click("Bib")
    for key in ["1", "enter"] { tab.press(key) }
    wait(15s)
    for key in ["2", "enter"] { tab.press(key) }
    send_taps(tab)
    expect relay.bibs_arrived(relay.ford) == [2]
  })
}

test "each refusal of a bib says why, and goes when one is recorded" {
  play(() => {
    set_clock("05:59:50")
    relay = relay_of(2)
    tab = open_desk(relay, relay.ford)
    tab.click("Bib")
    for key in ["1", "enter"] { tab.press(key) }
    expect tab.texts(css(".by-bib .field-error")) == ["The race hasn't started."]

    wait(15s)
    for (keys, why) in [("1x", "Enter the number on the bib."), ("0", "No team has bib 0.")] {
      press_keys(tab, keys)
      tab.press("enter")
      expect tab.texts(css(".by-bib .field-error")) == [why]
    }

    for key in ["0", "2", "enter"] { tab.press(key) }
    expect tab.count(css(".by-bib .field-error")) == 0
    send_taps(tab)
    expect relay.bibs_arrived(relay.ford) == [2]
  })
}

test "a bib that's been entered doesn't come back after a reload" {
  set_time_limit(2m)
  play(() => {
    (_, tab) = ready_to_type(each(false, true))
    press_keys(tab, each("1", "2"))
    tab.press("enter")
    reload_with_no_signal(tab)
    expect tab.value("Bib") == "" and not tab.screen().contains("You had typed")
  })
}

test "the rest of a bib isn't taken for another team's when the real desk takes over" {
  set_time_limit(2m)
  play(() => {
    (relay, tab) = ready_to_type(true)
    tab.press("1")
    tab.set_network(:ok)
    expect becomes_true(1m, () => tab.is_visible("1 of 12 have arrived"))
    for key in ["2", "enter"] { tab.press(key) }
    send_taps(tab)
    expect not relay.bibs_arrived(relay.ford).has(2)
  })
}
