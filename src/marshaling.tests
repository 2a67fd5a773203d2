// A marshal's day, through the page.
import test_server
import test_tabs { BrowserTab, becomes_true, css, wait }
import server/scenarios { kill, start }
import ./course
import ./desk_fixtures { open_desk, wait_until }
import ./fixtures { Relay, arrival, at, relay_of, set_clock }
import ./main { play }
import ./people { id_of }
import ./times

with scenarios, test_tabs

// Three teams are still out at Ford, and its cutoff at 09:30 is half a minute away.
fn nearly_cutoff() -> (Relay, BrowserTab) {
  set_clock("09:29:25")
  relay = relay_of(3)
  tab = open_desk(relay, relay.ford)
  wait_until("09:29:30")
  (relay, tab)
}

test "a marshal taps arrivals, waits for the cutoff, and sends off the rest" {
  set_time_limit(2m)
  play(() => {
    (relay, tab) = nearly_cutoff()
    expect tab.texts(css(".clock > *")) == ["9:29:30 AM", "Race time 3:29:30"]
    expect tab.is_visible("Cutoff in 0:30") and tab.is_disabled("Send off 3 runners")
    tab.click("2 Hares arrived")
    expect tab.is_visible("Waiting: 1, 3")
    expect tab.texts(css(".tile.saved > *")) == ["2", "Hares", "9:29:30 AM"]

    wait_until("09:30:05")
    expect tab.is_visible("The cutoff has come")
    tab.click("Send off 2 runners")
    expect tab.is_visible("Sent off at 9:30:05 AM")

    for (bib, answer) in [("9", "No team has bib 9."), ("2", "Hares has already arrived.")] {
      tab.type("Bib", bib)
      tab.click("Arrived")
      expect tab.is_visible(answer)
    }

    tab.type("Bib", "1")
    wait_until("09:30:25")
    tab.click("Arrived")
    expect relay.arrivals(relay.ford) == [some(at("09:30:25")), some(at("09:29:30")), none]
    expect tab.texts(css(".deficit")) == ["+0:20"]
    expect tab.is_visible("1 runner still to arrive")
  })
}

test "a tap keeps its time through a lost request or a lost reply" {
  set_time_limit(2m)
  play(() => {
    (relay, tab) = nearly_cutoff()
    tab.set_network(each(:lost_request(2), :lost_reply(2)))
    tab.click("1 Otters arrived")
    wait(20s)
    expect relay.arrivals(relay.ford) == [some(at("09:29:30")), none, none]
    expect tab.count(css(".unsaved-taps")) == 0 and tab.count(css(".tile.saved")) == 1
  })
}

test "taps that are made with no signal outlast a reload and a restart of the server" {
  set_time_limit(2m)
  play(() => {
    (relay, tab) = nearly_cutoff()
    tab.set_network(:offline)
    tab.click("1 Otters arrived")
    wait_until("09:29:40")
    tab.click("3 Owls arrived")
    tab.click("2 Hares arrived")  // This one is a slip.
    wait(45s)
    tab.click(css("summary", text: "3 times are kept on this device until saved."))
    tab.click("Discard Hares at Ford")
    expect tab.count(css(".tile.unsaved")) == 2 and relay.arrivals(relay.ford) == [none, none, none]

    kill()
    start([])
    tab.set_allowed(:dialogs, true)
    tab.reload()
    tab.set_network(:ok)
    expect becomes_true(1m, () => tab.count(css(".tile.saved")) == 2)
    expect relay.arrivals(relay.ford) == [some(at("09:29:30")), none, some(at("09:29:40"))]
  })
}

test "a tap that's left by a tab that has closed is sent by one that's still open" {
  set_time_limit(2m)
  play(() => {
    relay = relay_of(1)
    (fay, _) = relay.marshal("fay", relay.ford)
    standings_tab = fay.open_tab(relay.page(""), browser: "phone")
    desk_tab = test_tabs.open_tab(relay.page("/points/{relay.ford}"), browser: "phone")
    desk_tab.set_network(:offline)
    desk_tab.click("1 Otters arrived")
    desk_tab.close()
    standings_tab.set_network(:ok)
    expect becomes_true(1m, () => relay.arrivals(relay.ford) == [some(at("09:00:00"))])
  })
}

test "a slip that's discarded with no signal isn't saved when the signal comes back" {
  set_time_limit(2m)
  play(() => {
    (relay, tab) = nearly_cutoff()
    tab.set_network(:offline)
    tab.click("2 Hares arrived")
    wait(3s)
    tab.click(css("summary", text: "1 time is kept on this device until saved."))
    tab.click("Discard Hares at Ford")
    tab.set_network(:ok)
    wait(20s)
    expect relay.arrivals(relay.ford) == [none, none, none]
  })
}

test "a marshal is told when a slip was saved and they may no longer take it back" {
  set_time_limit(2m)
  play(() => {
    (relay, tab) = nearly_cutoff()
    tab.set_network(:lost_reply(test_server.every_time))
    tab.click("2 Hares arrived")
    wait(3s)
    tab.click(css("summary"))
    tab.click("Discard Hares at Ford")
    fay_id = id_of(relay.director, "fay")
    relay.director.send(Server.course.set_marshal(relay.id, relay.ford, fay_id, false))
    tab.set_network(:ok)
    told = "Hares at Ford, Mon 9:29:30 AM, was saved, and couldn't be taken back. Only a marshal at Ford can record times there."
    expect becomes_true(1m, () => tab.is_visible(told))
    wait(1s)
    tab.click("Leave Hares at Ford")
    expect not tab.is_visible(told) and relay.arrivals(relay.ford)[1] == at("09:29:30")
  })
}

test "a marshal is told when a colleague's time for the same runner got there first" {
  set_time_limit(2m)
  play(() => {
    (relay, tab) = nearly_cutoff()
    ((max, _), otters) = (relay.marshal("max", relay.ford), relay.team_id("Otters"))
    tab.set_network(:offline)
    tab.click("1 Otters arrived")
    max.send(Server.times.record(relay.id, arrival(relay.ford, otters), at("09:29:28")))
    tab.set_network(:ok)
    told = "Otters at Ford, Mon 9:29:30 AM, wasn't saved. Otters at Ford already has a time, which stands."
    expect becomes_true(1m, () => tab.is_visible(told))
    wait(1s)
    tab.click("Discard Otters at Ford")
    expect not tab.is_visible(told) and relay.arrivals(relay.ford)[0] == at("09:29:28")
  })
}
