// A marshal's taps that the server hasn't saved yet. Handoff points often have no signal, and a
// runner can't be asked to arrive again, so each tap is kept on the device until it's saved.
import calls { CallError }
import json { Json }
import storage
import ../../src/times { Slot }
import ./race_clock { Doubt, Stamp }

// `refusal` is why the server won't save it. Such a tap waits for the marshal to decide.
// `is_by_own_clock` is for one that was made before the device had heard the server's time.
// `is_discarded` is for one that's kept only until the server has been told to take it back.
pub data Tap {
  race_id: Text,
  slot: Slot,
  title: Text,
  time: Moment,
  is_by_own_clock: Bool = false,
  is_discarded: Bool = false,
  refusal: Text? = none,
}

Tap is Json

const key_prefix = "tap"

// Each tap has a key of its own, so that two tabs can't overwrite each other's. It gets another
// when it's discarded, which a reply to the tap itself then leaves alone.
pub fn Tap.key(self) -> Text {
  kind = if @is_discarded { "-discarded" } else { "" }
  team_id = if @slot.subject is :arrival(id) { id } else { "" }
  "{key_prefix}{kind} {@time} {@race_id} {@slot.point_id} {team_id}"
}

pub fn Tap.is_waiting(self) -> Bool { @refusal is none and not @is_discarded }

fn Tap.is_for(self, race_id: Str, slot: Slot) -> Bool { @race_id == race_id and @slot == slot }

pub var unsaved: List<Tap> = stored_taps()

fn stored_taps() -> List<Tap> {
  Storage.keys(:unsent)
    .filter(key => key.starts_with(key_prefix))
    .filter_map(key => { json.try_decode<Tap>(try Storage.get(:unsent, key)) })
}

// The keys of the taps that the device had no room for. Those last as long as the page does.
var unstored = Set<Text>()

// Another tab may make, send or discard a tap, and those from before a crash come back late.
live _other_tabs = storage.watch(key_prefix, on.outside_change: read_again())

fn read_again() {
  stored = stored_taps().filter(tap => not @unstored.has(tap.key()))
  newly_discarded = stored.filter(tap => tap.is_discarded and not is_kept(tap))
  @unsaved = stored + @unsaved.filter(tap => @unstored.has(tap.key()))

  // This tab may have a call of its own on the way, which the other tab's could overtake.
  for tap in newly_discarded { send(tap) }
}

fn is_kept(tap: Tap) -> Bool { @unsaved.any(it => it.key() == tap.key()) }

// By key, for the taps whose times have to be checked first. A Doubt means nothing to another page.
var doubts = Map<Text, Doubt>()

pub fn make(race_id: Str, slot: Slot, title: Str) {
  stamp = Stamp()
  time = race_clock.time_at(stamp)
  tap = Tap { race_id, slot, title, time, is_by_own_clock: not race_clock.has_heard() }
  if race_clock.doubt_at(stamp) is some(doubt) { @doubts[tap.key()] = doubt }
  send(tap)
}

pub action send(tap: Tap) {
  overlap if running

  keep(Tap { ..tap, refusal: none })

  // A slip that's on record has to go before the real time can take its place.
  if not tap.is_discarded {
    for slip in @unsaved.filter(it => it.is_discarded and it.is_for(tap.race_id, tap.slot)) {
      await deliver(slip) catch _ { return }
    }
  }

  await deliver(tap) catch _ { return }  // `send_again` goes on trying.
}

// A call can't be stopped once it's made, and a tap may be saved though its reply is lost. So
// unless the server has refused this one, it has to be told.
pub fn discard(tap: Tap) {
  forget(tap)
  if tap.refusal is none { send(Tap { ..tap, is_discarded: true }) }
}

// Fails unless the server has either accepted the tap or refused it.
fn deliver(made: Tap) {
  if not is_kept(made) { return }
  tap = (await by_servers_clock(made)) else return
  {
    if tap.is_discarded {
      await Server.times.take_back(tap.race_id, tap.slot, tap.time)
    } else {
      await Server.times.record(tap.race_id, tap.slot, tap.time)
    }
  } catch error {
    if not is_refusal(error) { fail error }
    if is_kept(tap) { keep(Tap { ..tap, refusal: error.message }) }
    return
  }

  forget(tap)
}

// One with no status is from the page, which stops a call once if it lost the reply to an earlier
// one.
fn is_refusal(error: CallError) -> Bool {
  error.status is not none and error.kind is :invalid | :forbidden | :not_found
}

// Returns none if the tap is discarded while the server is being asked the time.
fn by_servers_clock(made: Tap) -> Tap? {
  doubt = copy @doubts.get(made.key())
  is_sure = doubt is not some(it) or race_clock.is_confirmed(made.time, it)
  if is_sure and not made.is_by_own_clock { return made }
  await race_clock.measure()
  if not is_kept(made) { return none }
  guess = if made.is_by_own_clock { race_clock.on_servers_clock(made.time) } else { made.time }
  time = doubt.map(it => race_clock.settle(guess, it)) else guess
  tap = Tap { ..made, time, is_by_own_clock: false }
  forget(made)
  keep(tap)
  tap
}

// The server ignores a tap that it already has, so sending one again is always safe.
task send_again {
  run while @unsaved.any(tap => tap.refusal is none)

  loop {
    await sleep(5s)
    if send.running { continue }
    for tap in @unsaved.filter(it => it.refusal is none) { send(tap) }
  }
}

fn keep(tap: Tap) {
  @unstored.swap_remove(tap.key())
  if not Storage.set(:unsent, tap.key(), json.encode(tap)) { @unstored.add(tap.key()) }
  @unsaved.retain(other => other.key() != tap.key())
  @unsaved.push(tap)
}

fn forget(tap: Tap) {
  _ = Storage.set(:unsent, tap.key(), none)
  @doubts.swap_remove(tap.key())
  @unstored.swap_remove(tap.key())
  @unsaved.retain(other => other.key() != tap.key())
}

// The time that a slot will have, once the server has heard all that's on its way.
pub fn expected_time(all: [Tap], race_id: Str, slot: Slot, saved: Moment?) -> Moment? {
  pending = all.filter(tap => tap.is_for(race_id, slot) and tap.refusal is none)
  is_slip = pending.any(tap => tap.is_discarded and tap.time.round_down(1s) == saved)
  if saved is not none and not is_slip { return saved }
  pending.first_where(tap => not tap.is_discarded)?.time
}
