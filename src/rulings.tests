// What a director has ruled on is out of the marshals' hands.
import calls { Seen }
import test_tabs { becomes_true, css, open_tab, wait }
import server/scenarios { anonymous }
import server/two_worlds
import ./fixtures { Duel, arrival, at, at_once, mark, run_duel, send_off }
import ./main { play }
import ./queries { times_of }
import ./rows { Slot }
import ./times
import ./desk
import ./review
import ./splits

with scenarios

fn sent_off_duel() -> Duel {
  duel = run_duel()
  duel.mo.send(Server.times.record(duel.relay.id, send_off(duel.relay.mill), at("07:00:00")))
  duel
}

// Mo queries the time, as the Otters' captain, and the director lets it stand.
pub fn let_stand(duel: Duel, slot: Slot) -> ignorable scenarios.Reply {
  duel.mo.send(Server.queries.raise(duel.relay.id, duel.otters, slot, none, "That can't be right"))
  asked = copy duel.mo.send(Server.queries.list(duel.relay.id))[0]
  reply = duel.relay.director.post_call(
    Server.queries.answer(asked.id, Seen.of(times_of(asked).time_now), :stands, "It is")
  )
  expect reply.status() == 200
  reply
}

test "a marshal can neither change nor take away a time that a director has let stand" {
  play(() => {
    duel = sent_off_duel()
    (relay, slot) = (copy duel.relay, arrival(duel.relay.mill, duel.otters))
    let_stand(duel, slot)
    expect duel.mo.send(
      relay.amending(slot, at("07:12:30"), each(some(at("07:02:00")), none))
    ) fails e
      and e.message == "A director has confirmed that time, so only a director can change it."
    expect relay.results() == ["1 Hares 2:45:00 +0:00", "2 Otters 2:52:30 +12:30"]
  })
}

test "a correction that's let stand keeps its reason, and the ruling is logged" {
  play(() => {
    duel = sent_off_duel()
    (relay, slot) = (copy duel.relay, arrival(duel.relay.mill, duel.otters))
    relay.director.send(relay.correcting(slot, at("07:12:30"), at("07:12:00")))
    let_stand(duel, slot)
    shown = copy anonymous().send(Server.desk.get(relay.id, relay.mill)).teams[0].arrival
    expect shown.is_confirmed and shown.correction == "From the paper sheet"
    logged = copy relay.director.send(Server.review.log(relay.id))[0]
    expect (logged.title, logged.author, logged.kind) == ("Otters at Mill", "Admin", :confirmation)
  })
}

test "a tap that's been let stand can be sent again, and can't be taken back" {
  play(() => {
    duel = sent_off_duel()
    (relay, slot) = (copy duel.relay, send_off(duel.relay.mill))
    let_stand(duel, slot)
    duel.mo.send(Server.times.record(relay.id, slot, at("07:00:00")))
    expect duel.mo.send(Server.times.take_back(relay.id, slot, at("07:00:00"))) fails e
      and e.message.starts_with("A director has confirmed")
  })
}

test "outsiders can't tell that a time was let stand empty" {
  set_time_limit(5m)
  two_worlds.run(play, worlds => {
    duel = run_duel()
    (relay, slot) = (copy duel.relay, send_off(duel.relay.mill))
    (max, _) = relay.marshal("max", relay.mill)
    _ = worlds.secretly(
      owner: duel.mo,
      outsiders: [copy max, anonymous()],
      () => let_stand(duel, slot),
    )
    for outsider in [max, anonymous()] {
      _ = outsider.post_call(Server.desk.get(relay.id, relay.mill))
      _ = outsider.post_call(Server.splits.get(relay.id, duel.otters))
    }
  })
}

// ## Confirming

test "a time that's confirmed reads just like one that's let stand, and can be corrected"
    with test_tabs {
  play(() => {
    duel = sent_off_duel()
    (relay, slot) = (copy duel.relay, arrival(duel.relay.mill, duel.otters))
    let_stand(duel, slot)
    office = relay.director.open_tab(relay.page("/points/{relay.mill}"))
    office.click("Confirm Hares at Mill")
    expect office.is_visible("Confirm Send-off at Mill")
      and not office.is_visible("Confirm Hares at Mill")

    visitor = open_tab(relay.page("/points/{relay.mill}"))
    expect visitor.texts(css("td :is(.time-of-day, .correction)"))
      == ["Mon 7:12:30 AM", "Confirmed by a director", "Mon 6:55:00 AM", "Confirmed by a director"]
    expect duel.mo.open_tab(relay.page("/points/{relay.mill}")).texts(css(".change-buttons button"))
      == ["Change"]  // That's the send-off's.
    office.click("Review")
    expect office.texts(css(".change > *"))[..2] == ["Mon 6:55:00 AM", "Confirmed by a director"]

    relay.director.send(relay.correcting(slot, at("07:12:30"), at("07:12:00")))
    expect relay.results()[1] == "2 Otters 2:52:00 +12:00"
  })
}

test "only a director confirms, and only the time that they saw" {
  play(() => {
    duel = run_duel()
    (relay, slot) = (copy duel.relay, arrival(duel.relay.mill, duel.otters))
    expect duel.mo.send(relay.confirming(slot, at("07:12:30"))) fails e and e.kind is :forbidden
    expect relay.director.send(relay.confirming(slot, at("07:12:00"))) fails e
      and e.code == "changed_elsewhere"
    expect relay.director.send(relay.confirming(send_off(relay.mill), none)) fails e
      and e.message == "There's no time to confirm."
  })
}

test "that nobody was sent off can be confirmed, and a captain can still query it" {
  play(() => {
    Duel { relay, otters, mo, .. } = run_duel()
    (slot, nobody) = (send_off(relay.mill), Seen.of(some(rows.Mark.nobody_sent_off)))
    mo.send(Server.times.amend(relay.id, slot, Seen.of(none), :nobody_sent_off))
    relay.director.send(Server.times.confirm(relay.id, slot, nobody))
    expect mo.send(
      Server.times.amend(relay.id, slot, nobody, each(some(mark("07:00:00")), none))
    ) fails e and e.kind is :forbidden
    mo.send(Server.queries.raise(relay.id, otters, slot, mark("07:00:00"), "We did leave"))
  })
}

test "if a marshal changes a time as it's confirmed, just one of the two is saved" {
  play(() => {
    simulate(only: [], () => {
      Duel { relay, otters, mo, .. } = run_duel()
      (slot, was, typed) = (arrival(relay.mill, otters), at("07:12:30"), at("07:02:00"))
      statuses =
        at_once(relay.director, relay.confirming(slot, was), mo, relay.amending(slot, was, typed))
      saved = statuses.map(it => it == 200)
      shown = copy mo.send(Server.desk.get(relay.id, relay.mill)).teams[0].arrival
      expect saved[0] != saved[1] and shown.is_confirmed == saved[0]
      expect shown.time == if saved[0] { was } else { typed }
    })
  })
}

// ## A time that a marshal puts back

test "a time that's put back counts, and the review lists it until it's confirmed" with test_tabs {
  play(() => {
    Duel { relay, hares, .. } = sent_off_duel()
    (slot, (hal, _)) = (arrival(relay.harbor, hares), relay.marshal("hal", relay.harbor))
    relay.director.send(relay.correcting(slot, at("08:45:00"), none))
    hal.send(relay.amending(slot, none, at("08:45:00")))
    expect relay.results()[0] == "1 Hares 2:45:00 +0:00"
    expect relay.problems() == ["Hares at Harbor: put_back"]

    hal.send(relay.amending(slot, at("08:45:00"), at("08:45:01")))
    office = relay.director.open_tab(relay.page("/review"))
    expect office.has_text(css(".problems"), "Hares at Harbor · Mon 8:45:01 AM")
    office.click("Confirm Hares at Harbor")
    expect office.is_visible("Nothing looks wrong.")
  })
}

type Step = fill | clear | correct | take_away | confirm | stand

// The model follows NOTES.md's rules on times. It tracks only who has the slot in hand, and whether
// a director left it empty.
test "whatever is done to a send-off, the marshal and the review go by the last ruling" (
  steps: [Step; 8],
) {
  set_time_limit(2m)
  play(() => {
    duel = run_duel()
    (relay, slot) = (copy duel.relay, send_off(duel.relay.mill))
    var time: Moment? = none, is_ruled = false, was_left_empty = false
    for index, step in steps {
      to = match step {
        :fill | :correct => some(at("07:0{index}:00"))
        :clear | :take_away => none
        :confirm | :stand => time
      }

      is_marshals = step is :fill | :clear
      reply = match step {
        :fill | :clear => duel.mo.post_call(relay.amending(slot, time, to))
        :correct | :take_away => relay.director.post_call(relay.correcting(slot, time, to))
        :confirm => relay.director.post_call(relay.confirming(slot, time))
        :stand => let_stand(duel, slot)
      }

      is_idle = time is none and to is none and step is not :stand
      is_accepted = not is_idle and not (is_marshals and is_ruled)
      expect (reply.status() == 200) == is_accepted
      if is_accepted { time = to }
      if is_accepted and not is_marshals {
        is_ruled = time is not none
        was_left_empty = time is none
      }

      expect duel.mo.send(Server.desk.get(relay.id, relay.mill)).send_off.time == time
      expect relay.problems().has("Send-off at Mill: put_back")
        == (was_left_empty and time is not none)
    }
  })
}
