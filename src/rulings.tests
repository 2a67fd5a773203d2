// What a director has ruled on is out of the marshals' hands.
import calls { Seen }
import server/scenarios
import ./fixtures { Duel, arrival, at, run_duel, send_off }
import ./main { play }
import ./queries
import ./rows { Slot }
import ./times

with scenarios

fn sent_off_duel() -> Duel {
  duel = run_duel()
  duel.mo.send(Server.times.record(duel.relay.id, send_off(duel.relay.mill), at("07:00:00")))
  duel
}

// Mo queries the time, as the Otters' captain, and the director lets it stand.
fn let_stand(duel: Duel, slot: Slot) {
  duel.mo.send(Server.queries.raise(duel.relay.id, duel.otters, slot, none, "That can't be right"))
  asked = copy duel.mo.send(Server.queries.list(duel.relay.id))[0]
  duel.relay.director.send(
    Server.queries.answer(asked.id, Seen.of(asked.time_now), :stands, "It is")
  )
}

test "a marshal can neither change nor take away a time that a director has let stand" {
  play(() => {
    duel = sent_off_duel()
    (relay, slot) = (copy duel.relay, arrival(duel.relay.mill, duel.otters))
    let_stand(duel, slot)
    expect duel.mo.send(
      relay.amending(slot, at("07:12:30"), each(some(at("07:02:00")), none))
    ) fails e
      and e.message == "A director has confirmed that time, so only a director can change it."
    expect relay.results() == ["1 Hares 2:45:00 +0:00", "2 Otters 2:52:30 +12:30"]
  })
}
