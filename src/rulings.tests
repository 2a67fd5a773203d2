// What a director has ruled on is out of the marshals' hands.
import calls { Seen }
import server/scenarios { anonymous }
import server/two_worlds
import ./fixtures { Duel, arrival, at, run_duel, send_off }
import ./main { play }
import ./queries
import ./rows { Slot }
import ./times
import ./desk
import ./review

with scenarios

fn sent_off_duel() -> Duel {
  duel = run_duel()
  duel.mo.send(Server.times.record(duel.relay.id, send_off(duel.relay.mill), at("07:00:00")))
  duel
}

// Mo queries the time, as the Otters' captain, and the director lets it stand.
fn let_stand(duel: Duel, slot: Slot) -> ignorable scenarios.Reply {
  duel.mo.send(Server.queries.raise(duel.relay.id, duel.otters, slot, none, "That can't be right"))
  asked = copy duel.mo.send(Server.queries.list(duel.relay.id))[0]
  reply = duel.relay.director.post_call(
    Server.queries.answer(asked.id, Seen.of(asked.time_now), :stands, "It is")
  )
  expect reply.status() == 200
  reply
}

test "a marshal can neither change nor take away a time that a director has let stand" {
  play(() => {
    duel = sent_off_duel()
    (relay, slot) = (copy duel.relay, arrival(duel.relay.mill, duel.otters))
    let_stand(duel, slot)
    expect duel.mo.send(
      relay.amending(slot, at("07:12:30"), each(some(at("07:02:00")), none))
    ) fails e
      and e.message == "A director has confirmed that time, so only a director can change it."
    expect relay.results() == ["1 Hares 2:45:00 +0:00", "2 Otters 2:52:30 +12:30"]
  })
}

test "a correction that's let stand keeps its reason, and the ruling is logged" {
  play(() => {
    duel = sent_off_duel()
    (relay, slot) = (copy duel.relay, arrival(duel.relay.mill, duel.otters))
    relay.director.send(relay.correcting(slot, at("07:12:30"), at("07:12:00")))
    let_stand(duel, slot)
    shown = copy anonymous().send(Server.desk.get(relay.id, relay.mill)).teams[0].arrival
    expect shown.is_confirmed and shown.correction == "From the paper sheet"
    logged = copy relay.director.send(Server.review.log(relay.id))[0]
    expect (logged.title, logged.author, logged.is_confirmation)
      == ("Otters at Mill", "Admin", true)
  })
}

test "a tap that's been let stand can be sent again, and can't be taken back" {
  play(() => {
    duel = sent_off_duel()
    (relay, slot) = (copy duel.relay, send_off(duel.relay.mill))
    let_stand(duel, slot)
    duel.mo.send(Server.times.record(relay.id, slot, at("07:00:00")))
    expect duel.mo.send(Server.times.take_back(relay.id, slot, at("07:00:00"))) fails e
      and e.message.starts_with("A director has confirmed")
  })
}

test "outsiders can't tell that a time was let stand empty" {
  set_time_limit(5m)
  two_worlds.run(play, worlds => {
    duel = run_duel()
    (relay, slot) = (copy duel.relay, send_off(duel.relay.mill))
    (max, _) = relay.marshal("max", relay.mill)
    _ = worlds.secretly(owner: duel.mo, outsiders: [max, anonymous()], () => let_stand(duel, slot))
  })
}
