// Typing a time to the second. A phone's own picker stops at minutes, so the seconds get a field.
import locale
import ../../src/times { Mark }
import ./layout { Field }

pub type Second = Int where 0 <= it <= 59, "Enter 0 to 59."

// These give a form the fields `time` and `second`, which `typed_time` puts together.
pub view TimeFields(label: Str, initial: Moment?) {
  <div class="time-fields">
    <Field label={label} name="time" type="datetime-local" value={initial?.round_down(1m)}/>
    <Field
      label="Seconds"
      name="second"
      inputmode="numeric"
      autocomplete="off"
      value={initial?.seconds().floor_mod(60)}
    />
  </div>
}

// On the night when the clocks go back, one hour's readings come twice. This picks whichever is
// nearer to the time that the person started from.
pub fn typed_time(time: Moment?, second: Second?, near: Moment) -> Mark? {
  typed = (try time) + (second else 0) * 1s
  readings = [typed, typed - 1h, typed + 1h].filter(it => wall_clock(it) == wall_clock(typed))
  :time(try readings.min_by(it => (it - near).abs()))
}

fn wall_clock(at: Moment) -> Moment { at + (locale.utc_offset(at) else 0s) }
