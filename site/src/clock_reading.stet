// What one reply from the server says about this device's clock. An offset is what has to be added
// to the device's time to get the server's.

// The server read its clock at some point in the `journey` that ended when the device's said
// `received`.
pub data Reading { server_time: Moment, received: Moment, journey: Duration } where journey >= 0s

// Moves an offset no further than it has to, so that a slow reply can't spoil a clock that's right.
pub fn Reading.correct(self, offset: Duration) -> Duration {
  // However old the reply really is, the clock gets no worse, and is out by at most the journey.
  claim every age: Duration {
    if 0s <= age <= @journey {
      truth = @server_time.micros() + age.micros() - @received.micros()
      error = (result.micros() - truth).abs()
      error <= (offset.micros() - truth).abs() and error <= @journey.micros()
    }
  }

  least = @server_time - @received
  min(max(offset, least), least + @journey)
}
