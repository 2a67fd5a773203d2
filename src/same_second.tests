// Two marshals at one point often tap in the same second, and each tap is still its marshal's own.
import test_tabs { BrowserTab, becomes_true, css, wait }
import server/scenarios { TestClient }
import ./course
import ./fixtures { Relay, arrival, at, new_relay, send_off, set_clock }
import ./main { play }
import ./people { invited }
import ./review
import ./rows { Slot }
import ./times

with scenarios

data Pair { relay: Relay, slot: Slot, title: Text, mo: TestClient, bo: TestClient, tab: BrowserTab }

fn tapped() -> Moment { at("08:17:54") }

// Both tap the Otters' arrival at Ford, or else its send-off. The tab is Bo's, which has no signal.
fn tap_together(is_send_off: Bool) -> Pair {
  set_clock("08:17:40")
  relay = new_relay(ford_cutoff: at("08:00:00"))
  otters = relay.enter(1, "Otters")
  ((mo, _), (bo, _)) = (relay.marshal("mo", relay.ford), relay.marshal("bo", relay.ford))
  (slot, title, button) = if is_send_off {
    (send_off(relay.ford), "Send-off at Ford", "Send off 1 runner")
  } else {
    (arrival(relay.ford, otters), "Otters at Ford", "1 Otters arrived")
  }

  tab = bo.open_tab(relay.page("/points/{relay.ford}"))
  wait(tapped() + 500ms - Clock.now())
  tab.set_network(:offline)
  tab.click(button)
  mo.send(Server.times.record(relay.id, slot, tapped() + 200ms))
  wait(2s)
  Pair { relay, slot, title, mo, bo, tab }
}

// Who entered what, oldest first.
fn logged(relay: Relay) -> List<(Text, Moment?)> {
  relay.director.send(Server.review.log(relay.id)).reversed().map(it => (it.author, it.time))
}

test "a tap is saved, once, though a colleague's for that second was taken away" with test_tabs {
  set_time_limit(2m)
  play(() => {
    Pair { relay, slot, mo, bo, tab, .. } = tap_together(each(false, true))
    mo.send(relay.amending(slot, tapped(), none))
    wait(1s)
    tab.set_network(:ok)
    expect becomes_true(1m, () => tab.count(css(".unsaved-taps")) == 0)
    expect logged(relay) == [("mo", some(tapped())), ("mo", none), ("bo", some(tapped()))]

    wait(1s)
    bo.send(relay.amending(slot, tapped(), none))
    mo.send(Server.times.record(relay.id, slot, tapped() + 200ms))
    bo.send(Server.times.record(relay.id, slot, tapped() + 500ms))
    expect logged(relay)[2..] == [("bo", some(tapped())), ("bo", none)]
  })
}

test "a tap is refused and kept while a colleague's for that second is on record" with test_tabs {
  set_time_limit(2m)
  play(() => {
    Pair { relay, slot, title, mo, tab, .. } = tap_together(each(false, true))
    tab.set_network(:ok)
    told = "{title}, Mon 8:17:54 AM, wasn't saved. {title} already has a time, which stands."
    expect becomes_true(1m, () => tab.is_visible(told))

    mo.send(relay.amending(slot, tapped(), none))
    wait(10s)
    expect tab.is_visible(told)
    tab.click("Try again")
    expect becomes_true(1m, () => tab.count(css(".unsaved-taps")) == 0)
    expect logged(relay) == [("mo", some(tapped())), ("mo", none), ("bo", some(tapped()))]
  })
}

// Dee is a director too, and rules on the very seconds that the marshals tap. Each step ends in a
// tap, which is a repeat if that marshal has had one saved for that second.
type Change = nothing | take_back | clear | correct | overrule | confirm
data Step { change: Change, is_dees: Bool, is_later: Bool }

test "whatever others have entered, a tap is saved once or else refused" (steps: [Step; 8]) {
  set_time_limit(2m)
  play(() => {
    relay = new_relay()
    ((mo, _), (dee, dee_id)) = (relay.marshal("mo", relay.mill), invited("dee", :director))
    relay.director.send(Server.course.set_marshal(relay.id, relay.mill, dee_id, true))
    slots = [send_off(relay.mill), arrival(relay.mill, relay.enter(1, "Otters"))]
    slot = slots[each(0, 1)]

    var saved = Set<(Text, Moment)>()
    for step in steps {
      (marshal, name) = if step.is_dees { (copy dee, "dee") } else { (copy mo, "mo") }
      (time, seen) = (if step.is_later { tapped() + 1s } else { tapped() }, logged(relay).last()?.1)
      match step.change {
        :nothing => {}
        :take_back => _ = marshal.post_call(Server.times.take_back(relay.id, slot, time))
        :clear => _ = marshal.post_call(relay.amending(slot, seen, none))
        :correct => _ = dee.post_call(relay.correcting(slot, seen, time))
        :overrule => _ = dee.post_call(relay.correcting(slot, seen, none))
        :confirm => _ = dee.post_call(relay.confirming(slot, seen))
      }

      scenarios.wait(1s)  // The log goes by when each line was entered.
      before = logged(relay)
      (is_new, is_empty) = (not saved.has((name, time)), before.last()?.1 is none)
      reply = marshal.post_call(Server.times.record(relay.id, slot, time))
      if is_new { expect (reply.status() == 200) == is_empty }
      if is_new and is_empty {
        expect logged(relay) == before + [(name, some(time))]
        saved.add((name, time))
      } else {
        expect logged(relay) == before
      }

      scenarios.wait(1s)
    }
  })
}
