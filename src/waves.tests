import tasks
import server/scenarios
import ./fixtures { Relay, at, new_relay, send_off }
import ./main { play }

with scenarios

// Main starts at 06:00 and Fast at 06:30. Mill's cutoff and its send-off are at 07:30.
fn two_waves() -> Relay {
  relay = new_relay(mill_cutoff: "07:30:00", ford_cutoff: none)
  _ = relay.director.send(relay.adding_wave("Fast", "06:30:00"))
  relay.director.send(relay.correcting(send_off(relay.mill), none, at("07:30:00")))
  relay
}

fn starts(relay: Relay) -> List<(Text, Moment)> {
  relay.waves().map(wave => (Text(wave.details.name), wave.details.starts))
}

test "a wave needs a name and a start of its own, after the first's and before every cutoff" {
  play(() => {
    relay = two_waves()
    cases: List<(rows.Name, Text, Text)> = [
      ("Late", "05:59:00", "The start has to be after the first wave, Main."),
      ("Late", "06:00:00", "The start has to be after the first wave, Main."),
      ("Late", "06:30:00", "Fast already starts then."),
      ("Late", "06:30:00.4", "Fast already starts then."),
      ("Late", "07:30:00", "The start has to be before the cutoff at Mill. Move that first."),
      ("Fast", "06:45:00", "There's already a wave named Fast."),
      (" main", "06:45:00", "There's already a wave named Main."),
    ]

    for (name, time, why) in cases {
      expect relay.director.send(relay.adding_wave(name, time)) fails e and e.message == why
    }

    _ = relay.director.send(relay.adding_wave("Late", "07:29:59"))
    relay.director.send(Server.waves.remove(relay.id, Seen.of(relay.wave("Late"))))
    expect starts(relay) == [("Main", at("06:00:00")), ("Fast", at("06:30:00"))]
  })
}

test "the race's start, a cutoff and a send-off can't be moved past a wave, nor it past them" {
  play(() => {
    relay = two_waves()
    (director, slot) = (copy relay.director, send_off(relay.mill))
    for time in ["06:30:00", "06:45:00"] {
      why = "The race's start has to be before the start of Fast. Move that first."
      expect director.send(relay.moving_start(at(time))) fails e and e.message == why
      expect director.send(relay.moving_wave("Main", time)) fails e and e.message == why
    }

    expect director.send(relay.moving_mills_cutoff(at("06:30:00"))) fails e
      and e.message == "The cutoff has to be after the start of Fast."
    expect director.send(relay.correcting(slot, at("07:30:00"), at("06:30:00"))) fails e
      and e.message == "A send-off has to be after the start of Fast."

    director.send(relay.correcting(slot, at("07:30:00"), at("06:30:01")))
    why = "The start has to be before the send-off at Mill."
    expect director.send(relay.adding_wave("Late", "06:45:00")) fails e and e.message == why
    expect director.send(relay.moving_wave("Fast", "06:30:01")) fails e and e.message == why
  })
}

test "moving one wave moves no other, and the first can be renamed but not removed" {
  play(() => {
    relay = two_waves()
    _ = relay.director.send(relay.adding_wave("Late", "06:45:00"))
    _ = relay.director.send(relay.moving_wave("Fast", "06:50:00"))
    Wave { id, details } = relay.wave("Main")
    renamed = Edit.of(details, WaveDetails { name: "Steady", starts: at("06:05:00") })
    _ = relay.director.send(Server.waves.update(relay.id, id, renamed))
    expect starts(relay)
      == [("Steady", at("06:05:00")), ("Late", at("06:45:00")), ("Fast", at("06:50:00"))]
    expect relay.director.send(Server.races.get(relay.id)).details.starts == at("06:05:00")
    expect relay.director.send(Server.waves.remove(relay.id, Seen.of(relay.wave("Steady")))) fails e
      and e.message == "The first wave is the race's start, so it can't be removed."
  })
}

test "if a wave and a cutoff are moved past each other at once, just one of them moves" {
  play(() => {
    simulate(only: [], () => {
      relay = two_waves()
      (wave, cutoff) =
        (relay.moving_wave("Fast", "07:10:00"), relay.moving_mills_cutoff(at("07:00:00")))
      statuses = tasks.map_index(2, i => {
        reply = if i == 0 {
          relay.director.post_call(wave)
        } else {
          relay.director.post_call(cutoff)
        }

        reply.status()
      })

      expect statuses.sorted() == [200, 400]
    })
  })
}
