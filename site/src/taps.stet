// A marshal's taps that the server hasn't saved yet. Handoff points often have no signal, and a
// runner can't be asked to arrive again, so each tap is kept on the device until it's saved.
import json { Json }
import ../../src/times { Slot }
import ./race_clock

// `refusal` is why the server won't save it. Such a tap waits for the marshal to decide.
// `is_by_own_clock` is for one that was made before the device had heard the server's time.
pub data Tap {
  race_id: Text,
  slot: Slot,
  title: Text,
  time: Moment,
  is_by_own_clock: Bool = false,
  refusal: Text? = none,
}

Tap is Json

const key_prefix = "tap "

// Each tap has a key of its own, so that two tabs can't overwrite each other's.
pub fn Tap.key(self) -> Text {
  "{key_prefix}{@time} {@race_id} {@slot.point_id} {if @slot.subject is :arrival(id) { id } else { "" }}"
}

pub var unsaved: List<Tap> = stored_taps()

fn stored_taps() -> List<Tap> {
  Storage.keys(:unsent)
    .filter(key => key.starts_with(key_prefix))
    .filter_map(key => { json.try_decode<Tap>(try Storage.get(:unsent, key)) })
}

pub action send(made: Tap) {
  overlap if running

  keep(Tap { ..made, refusal: none })
  tap = (await by_servers_clock(made)) else return
  await Server.times.record(tap.race_id, tap.slot, tap.time) catch error {
    if error.kind is :invalid | :forbidden | :not_found {
      keep(Tap { ..tap, refusal: error.message })
    }

    return
  }

  forget(tap)
}

// Returns none if there's no signal to ask the time with, or if the tap is discarded meanwhile.
fn by_servers_clock(made: Tap) -> Tap? {
  if not made.is_by_own_clock { return made }
  await race_clock.measure() catch _ { return none }
  if not @unsaved.any(it => it.key() == made.key()) { return none }
  tap = Tap { ..made, time: race_clock.on_servers_clock(made.time), is_by_own_clock: false }
  forget(made)
  keep(tap)
  tap
}

// The server ignores a tap that it already has, so sending one again is always safe.
task send_again {
  run while @unsaved.any(tap => tap.refusal is none)

  loop {
    await sleep(5s)
    if send.running { continue }
    for tap in @unsaved.filter(it => it.refusal is none) { send(tap) }
  }
}

// If the device has no room, the tap still lasts as long as the page does.
fn keep(tap: Tap) {
  _ = Storage.set(:unsent, tap.key(), json.encode(tap))
  @unsaved.retain(other => other.key() != tap.key())
  @unsaved.push(tap)
}

pub fn forget(tap: Tap) {
  _ = Storage.set(:unsent, tap.key(), none)
  @unsaved.retain(other => other.key() != tap.key())
}

// The time of a tap for this slot that's on its way to the server.
pub fn pending_time(all: [Tap], race_id: Str, slot: Slot) -> Moment? {
  all.first_where(tap => tap.race_id == race_id and tap.slot == slot and tap.refusal is none)?.time
}
