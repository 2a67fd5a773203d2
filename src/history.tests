import calls { Seen }
import server/scenarios { TestClient, anonymous }
import ./fixtures { Relay, arrival, at, mark, new_relay, run_duel, send_off }
import ./main { play }
import ./queries { times_of }
import ./rulings { let_stand }
import ./splits { Split }
import ./times

with scenarios

fn legs_of(relay: Relay, team_id: Str) -> List<Split> {
  anonymous().send(Server.splits.get(relay.id, team_id)).splits
}

fn acts(lines: [HistoryLine]) -> List<Act> { lines.map(it => it.act) }

test "an arrival's history is its own team's, and a send-off's is on the leg that it began" {
  play(() => {
    (relay, teams) = fixtures.run_relay()
    relay.director.send(
      relay.correcting(arrival(relay.ford, teams.otters), at("07:50:00"), at("07:49:00"))
    )
    relay.director.send(relay.confirming(send_off(relay.mill), at("07:00:00")))

    (otters, hares) = (legs_of(relay, teams.otters), legs_of(relay, teams.hares))
    expect otters.map(it => acts(it.arrival_history)) == [[], [:recorded, :corrected], []]
    expect hares.all(it => it.arrival_history.is_empty())
    for legs in [otters, hares] {
      expect legs.map(it => acts(it.send_off_history)) == [[], [:recorded, :confirmed], []]
    }
  })
}

test "a send-off that was taken away keeps its history at a point with no cutoff" {
  play(() => {
    relay = new_relay(ford_cutoff: none)
    (otters, slot) = (relay.enter(1, "Otters"), send_off(relay.ford))
    relay.director.send(relay.correcting(slot, none, at("08:00:00")))
    relay.director.send(relay.correcting(slot, at("08:00:00"), none))
    last_leg = copy legs_of(relay, otters)[2]
    expect last_leg.send_off is none
    expect acts(last_leg.send_off_history) == [:corrected, :taken_by_director]
  })
}

test "a tap that's sent again adds no line, and one that's discarded is taken away" {
  play(() => {
    duel = run_duel()
    (relay, slot) = (copy duel.relay, send_off(duel.relay.mill))
    for _ in 0..2 {
      duel.mo.send(Server.times.record(relay.id, slot, at("07:00:00")))
    }

    expect legs_of(relay, duel.otters)[1].send_off_history.is_empty()
    duel.mo.send(Server.times.take_back(relay.id, slot, at("07:00:00")))
    expect acts(legs_of(relay, duel.otters)[1].send_off_history) == [:recorded, :taken_by_marshal]
  })
}

test "lines stay in the order that they were entered when the server's clock is put back" {
  play(() => {
    duel = run_duel()
    (relay, slot) = (copy duel.relay, arrival(duel.relay.mill, duel.otters))
    scenarios.move_clock(-10m)
    duel.mo.send(relay.amending(slot, at("07:12:30"), at("07:02:30")))
    expect legs_of(relay, duel.otters)[0].arrival_history.map(it => it.mark)
      == [some(mark("07:12:30")), some(mark("07:02:30"))]
  })
}

// ## Queries

test "a time that was let stand empty and then tapped offers no history" {
  play(() => {
    duel = run_duel()
    (relay, slot) = (copy duel.relay, send_off(duel.relay.mill))
    let_stand(duel, slot)
    duel.mo.send(Server.times.record(relay.id, slot, at("07:00:00")))
    expect legs_of(relay, duel.otters)[1].send_off_history.is_empty()
  })
}

test "a time that's let stand has just the lines of one that's confirmed, however often" {
  play(() => {
    duel = run_duel()
    (relay, slot) = (copy duel.relay, arrival(duel.relay.mill, duel.otters))
    if each(true, false) {
      let_stand(duel, slot)
    } else {
      relay.director.send(relay.confirming(slot, at("07:12:30")))
    }

    lines = copy legs_of(relay, duel.otters)[0].arrival_history
    expect lines.map(it => (it.act, it.reason)) == [(:recorded, none), (:confirmed, none)]
    scenarios.wait(1m)
    let_stand(duel, slot)
    expect legs_of(relay, duel.otters)[0].arrival_history == lines
  })
}

test "a correction that answers a query doesn't quote the query or the reply" {
  play(() => {
    (relay, teams, _, id) = queries.queried_relay()
    seen = Seen.of(some(mark("07:12:30")))
    relay.director.send(Server.queries.answer(id, seen, :corrected(mark("07:02:30")), "Agreed"))
    expect legs_of(relay, teams.otters)[0].arrival_history.map(it => it.reason)
      == [none, some("After a captain's query")]
  })
}

// ## Any steps at all

type Step = fill | say_nobody | clear | correct | take_away | confirm | stand

// The model is the ticket's words. It writes a line as each step is accepted, and reads no entry.
test "whatever is done to a send-off, its history has a line for each step that's public" (
  steps: [Step; 10],
) {
  set_time_limit(2m)
  play(() => {
    duel = run_duel()
    (relay, slot) = (copy duel.relay, send_off(duel.relay.mill))
    var expected = List<HistoryLine>(), on_record: Mark? = none, is_confirmed = false
    for index, step in steps {
      scenarios.wait(Clock.now().round_up(1m) + 100ms - Clock.now())
      to: Mark? = match step {
        :fill | :correct => mark("07:0{index}:00")
        :say_nobody => :nobody_sent_off
        :clear | :take_away => none
        :confirm | :stand => on_record
      }

      (seen, why) = (Seen.of(on_record), "Reason {index}")
      reply = match step {
        :fill | :say_nobody | :clear =>
          duel.mo.post_call(Server.times.amend(relay.id, slot, seen, to))
        :correct | :take_away =>
          relay.director.post_call(Server.times.correct(relay.id, slot, seen, to, why))
        :confirm => relay.director.post_call(Server.times.confirm(relay.id, slot, seen))
        :stand => let_stand(duel, slot)
      }

      act: Act = match step {
        :fill | :say_nobody => if on_record is none { :recorded } else { :mended }
        :clear => :taken_by_marshal
        :correct => :corrected
        :take_away => :taken_by_director
        :confirm | :stand => :confirmed
      }

      is_private = act is :confirmed and (on_record is none or is_confirmed)
      if reply.status() == 200 and not is_private {
        reason = if step is :correct | :take_away { some(why) } else { none }
        expected.push(HistoryLine { entered: Clock.now().round_down(1m), mark: to, act, reason })
        on_record = to
        is_confirmed = act is :confirmed
      }

      leg = copy legs_of(relay, duel.hares)[1]
      expect leg.send_off_history == if expected.size > 1 { copy expected } else { [] }
      expect leg.send_off?.mark == on_record
    }
  })
}
