// The server's time, as this device knows it. Legs are timed between two marshals' phones, so a
// phone that's a minute out would otherwise give one runner that minute and take it from the next.
import ../../src/times

pub helper race_clock() {
  var offset = 0s
  var quickest_reply: Duration? = none

  // This moves on each second, for drawing.
  pub var shown = Clock.now()

  pub fn now() -> Moment { Clock.now() + @offset }

  task tick {
    restart on @offset

    loop {
      @shown = now()
      await sleep(@shown.round_down(1s) + 1s - @shown)
    }
  }

  task keep_in_step {
    loop {
      await measure() catch _ {}  // With no signal, the last measurement stands.
      await sleep(if @quickest_reply is none { 2s } else { 30s })
    }
  }

  // A reply is as old as its journey, so a slow one is ignored if there has been a quicker one.
  fn measure() {
    asked = Clock.now()
    server_time = await Server.times.server_time()
    journey = Clock.now() - asked
    if @quickest_reply is some(quickest) and journey > max(quickest, 1s) { return }
    @quickest_reply = journey
    @offset = server_time - Clock.now()
  }
}
