// The server's time, as this device knows it. Legs are timed between two marshals' phones, so a
// phone that's a minute out would otherwise give one runner that minute and take it from the next.
import ../../src/races { RaceView }
import ../../src/standings { Standing }
import ../../src/times
import ./clock_reading { Reading }

// One instant, by both of the device's clocks. Its own can be set. The steady one can't, but it may
// stop while the phone sleeps, and it starts again with each page.
pub data Stamp { own: Moment, steady: MonotonicTime }

pub fn Stamp.new() -> Stamp { Stamp { own: Clock.now(), steady: Clock.monotonic() } }

// Whether the device's clock was set in between, or the phone slept.
fn jumped_between(from: Stamp, to: Stamp) -> Bool {
  ((to.own - from.own) - (to.steady - from.steady)).abs() > 1s
}

// The server's latest reply to this page. It read its clock at some point between the two stamps.
data Heard { server_time: Moment, asked: Stamp, received: Stamp }

var heard: Heard? = none

// None until the server has been heard. It's stored, for a page that opens with no signal.
var offset: Duration? = stored_offset()

const offset_key = "clock offset"

fn stored_offset() -> Duration? {
  Duration.from_ms(try Storage.get(:local, offset_key)?.to_int())
}

pub fn has_heard() -> Bool { @offset is not none }

pub fn now() -> Moment { time_at(Stamp()) }

pub fn time_at(stamp: Stamp) -> Moment {
  time = on_servers_clock(stamp.own)
  max(time, earliest_at(stamp) else time)
}

pub fn on_servers_clock(own_time: Moment) -> Moment { own_time + (@offset else 0s) }

// However the clock has been set, at least as long has passed as the steady one has counted.
fn earliest_at(stamp: Stamp) -> Moment? {
  last = try @heard
  last.server_time + (stamp.steady - last.received.steady)
}

// What it takes to check a time later, once the server has been heard again.
pub data Doubt { stamp: Stamp, earliest: Moment? }

// This is none if the clock has run evenly since the server was last heard.
pub fn doubt_at(stamp: Stamp) -> Doubt? {
  if @heard is some(last) and not jumped_between(last.received, stamp) { return none }
  Doubt { stamp, earliest: earliest_at(stamp) }
}

// Whether the server has been heard since and agrees, as it does if the phone had only slept.
pub fn is_confirmed(guess: Moment, doubt: Doubt) -> Bool {
  @heard is some(last)
    and last.asked.steady >= doubt.stamp.steady
    and (on_servers_clock(doubt.stamp.own) - guess).abs() <= 1s
}

// A guess that could be right stands, since a phone sleeps far more often than its clock is set.
// The exception is when the clock has run evenly since, so that the new offset was true then too.
pub fn settle(guess: Moment, doubt: Doubt) -> Moment {
  last = @heard else panic("the server has been heard since")
  latest = last.server_time - (last.asked.steady - doubt.stamp.steady)
  if guess <= latest and jumped_between(doubt.stamp, last.received) { return guess }
  time = min(on_servers_clock(doubt.stamp.own), latest)
  max(time, doubt.earliest else time)
}

// Asks the server for the time. A slow reply says little, so it then asks again, up to twice.
pub fn measure() {
  for _ in 0..3 {
    asked = Stamp()
    server_time = await Server.times.server_time()
    received = Stamp()

    // The first clock may be set back meanwhile, and the second may stop while the phone sleeps.
    journey = max(received.own - asked.own, received.steady - asked.steady)
    reading = Reading { server_time, received: received.own, journey }
    corrected = reading.correct(time_at(received) - received.own)
    @offset = corrected
    _ = Storage.set(:local, offset_key, "{corrected.ms()}")
    @heard = Heard { server_time, asked, received }
    if journey <= 500ms { return }
  }
}

// Keeps the offset up to date, for as long as a desk is open.
pub helper running_clock() {
  // This moves on each second, for drawing.
  pub var shown = now()

  // How often the device's clock has jumped, as it does when it's set or the phone wakes.
  var jumps = 0

  task tick {
    restart on @offset

    loop {
      before = Stamp()
      @shown = time_at(before)
      await sleep(@shown.round_down(1s) + 1s - @shown)
      if jumped_between(before, Stamp()) { @jumps += 1 }
    }
  }

  task keep_in_step {
    restart on @jumps

    loop {
      await measure() catch _ {
        await sleep(2s)  // With no signal, the last measurement stands.
        continue
      }

      await sleep(30s)
    }
  }
}

// The server's time, for telling whether these teams' waves have gone. No change on the server says
// so, and a spectator's screen needn't be drawn every second, so this stops after the last start.
pub helper start_clock(race: RaceView, teams: List<Standing>) {
  pub var shown = now()

  live starts = race.waves
    .filter(wave => teams.any(it => it.wave.id == wave.id and it.status is :out(1)))
    .map(wave => wave.details.starts)

  task follow_the_starts {
    run while not @starts.is_empty()
    restart on @starts

    @shown = now()
    _ = await measure() catch _ {}  // With no signal, the last measurement stands.
    loop {
      @shown = now()
      next = @starts.filter(it => it > @shown).min() else return
      await sleep(min(next - @shown, 10s))  // A phone's timers stop while it sleeps.
    }
  }
}
