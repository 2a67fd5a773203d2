// Typing a time to the second. A phone's own picker stops at minutes, so the seconds get a field.
import locale
import ../../src/times { Mark, Slot }
import ./layout { Field }
import ./wording

pub type Second = Int where 0 <= it <= 59, "Enter 0 to 59."

// These give a form the fields `time`, `second` and `nobody`, which `typed_mark` puts together.
// `is_nobody` is how a send-off's box begins.
pub view TimeFields(label: Str, slot: Slot?, initial: Moment?, is_nobody: Bool = false) {
  live is_send_off = slot?.subject == :send_off
  var is_ticked = is_nobody

  <div class="time-fields" hidden={@is_send_off and @is_ticked}>
    <Field label={label} name="time" type="datetime-local" value={initial?.round_down(1m)}/>
    <Field
      label="Seconds"
      name="second"
      inputmode="numeric"
      autocomplete="off"
      value={initial?.seconds().floor_mod(60)}
    />
  </div>
  if @is_send_off {
    <label>
      <input type="checkbox" name="nobody" checked={is_nobody} on.change={@is_ticked = checked}/>
      {wording.nobody_sent_off}
    </label>
  }
}

// On the night when the clocks go back, one hour's readings come twice. This picks whichever is
// nearer to the time that the person started from.
pub fn typed_mark(time: Moment?, second: Second?, nobody: Bool?, near: Moment) -> Mark? {
  if nobody == true { return :nobody_sent_off }
  typed = (try time) + (second else 0) * 1s
  readings = [typed, typed - 1h, typed + 1h].filter(it => wall_clock(it) == wall_clock(typed))
  :time(try readings.min_by(it => (it - near).abs()))
}

fn wall_clock(at: Moment) -> Moment { at + (locale.utc_offset(at) else 0s) }
