// The server's time, as this device knows it. Legs are timed between two marshals' phones, so a
// phone that's a minute out would otherwise give one runner that minute and take it from the next.
import ../../src/times
import ./clock_reading { Reading }

// This is none until the server has been heard.
pub var offset: Duration? = none

pub fn now() -> Moment { on_servers_clock(Clock.now()) }

pub fn on_servers_clock(own_time: Moment) -> Moment { own_time + (@offset else 0s) }

// Asks the server for the time. A slow reply says little, so it then asks again, up to twice.
pub fn measure() {
  for _ in 0..3 {
    (asked, asked_steadily) = (Clock.now(), Clock.monotonic())
    server_time = await Server.times.server_time()

    // The first clock may be set back meanwhile, and the second may stop while the phone sleeps.
    journey = max(Clock.now() - asked, Clock.monotonic() - asked_steadily)
    @offset = Reading { server_time, received: Clock.now(), journey }.correct(@offset else 0s)
    if journey <= 500ms { return }
  }
}

// Keeps the offset up to date, for as long as a desk is open.
pub helper running_clock() {
  // This moves on each second, for drawing.
  pub var shown = now()

  // How often the device's clock has jumped, as it does when it's set or the phone wakes.
  var jumps = 0

  task tick {
    restart on @offset

    loop {
      @shown = now()
      due = @shown.round_down(1s) + 1s
      await sleep(due - @shown)
      if (now() - due).abs() > 1s { @jumps += 1 }
    }
  }

  task keep_in_step {
    restart on @jumps

    loop {
      await measure() catch _ {
        await sleep(2s)  // With no signal, the last measurement stands.
        continue
      }

      await sleep(30s)
    }
  }
}
