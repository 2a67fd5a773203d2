// Showing a recorded time, and typing one in.
import calls
import widgets/dialog
import ../../share/form_start
import ../../src/shown_time { ShownTime }
import ../../src/times { Reason }
import ./layout { Field, FormButtons }
import ./race_clock
import ./time_fields { Second, TimeFields, typed_mark }
import ./wording

pub view TimeOfDay(shown: ShownTime) {
  <span class="time-of-day">
    if shown.mark is not none {
      {wording.time_or_none(shown.mark)}
    } else {
      <span class="muted">"No time"</span>
    }
  </span>
  if shown.correction is some(reason) { <small class="correction">"Corrected: {reason}"</small> }
  if shown.is_confirmed { <small class="correction">{wording.confirmed}</small> }
}

// Someone who is both a marshal and a director gets both, since each job has its own rules.
pub view ChangeButtons(race_id: Text, shown: ShownTime, is_for_marshals: Bool = true) {
  <div class="row change-buttons">
    if is_for_marshals {
      <ChangeButton race_id={race_id} shown={shown} as_marshal={true}/>
    }
    <ChangeButton race_id={race_id} shown={shown} as_marshal={false}/>
    <ConfirmButton race_id={race_id} shown={shown}/>
  </div>
}

view ConfirmButton(race_id: Text, shown: ShownTime) {
  live decision = calls.deciding_on(shown.mark)

  if shown.may_correct and shown.mark is not none and not shown.is_confirmed {
    <button
      class="small"
      aria-label="Confirm {shown.title}"
      on.click={await Server.times.confirm(race_id, shown.slot, @decision.seen)}
    >
      "Confirm"
    </button>
  }
}

// `as_marshal` amends the time in the marshal's name. Otherwise it's a director's correction.
view ChangeButton(race_id: Text, shown: ShownTime, as_marshal: Bool) {
  live decision = calls.deciding_on(shown.mark)
  live verb = if not as_marshal {
    "Correct"
  } else if shown.mark is none {
    "Type in"
  } else {
    "Change"
  }

  live is_offered = if as_marshal { shown.may_amend } else { shown.may_correct }
  var is_open = false
  var suggestion = Clock.now()
  var was_nobody = false

  fn save(time: Moment?, second: Second?, nobody: Bool?, reason: Reason?) {
    meant = typed_mark(time, second, nobody, @suggestion)
    if as_marshal {
      await Server.times.amend(race_id, shown.slot, @decision.seen, meant)
    } else {
      why = reason else fail calls.invalid("Say why.", field: "reason")
      await Server.times.correct(race_id, shown.slot, @decision.seen, meant, why)
    }

    @is_open = false
  }

  if @is_offered {
    <button
      class="small"
      aria-label="{@verb} {shown.title}"
      on.click={
        @suggestion = if as_marshal {
          form_start.for_marshal(shown.clues, race_clock.now())
        } else {
          form_start.for_director(shown.clues, race_clock.now())
        }
        @was_nobody = shown.mark == :nobody_sent_off
        @is_open = true
      }
    >
      {@verb}
    </button>
  }
  if @is_open {
    <dialog.Dialog aria-label={shown.title} on.close={@is_open = false}>
      <h2>{shown.title}</h2>
      // allow(unchecked-edit): The call takes a Seen of the time that it replaces.
      <form on.submit={await save(form)}>
        <p class="muted">"On record: " <TimeOfDay shown={shown}/></p>
        <TimeFields
          label="Time"
          slot={shown.slot}
          initial={if @was_nobody { none } else { @suggestion }}
          is_nobody={@was_nobody}
        />
        if @was_nobody {
          <small class="muted">"Untick this to type a time, or to take it away."</small>
        } else if shown.time is not none {
          <small class="muted">"Clear the time to take it away."</small>
        }
        if not as_marshal {
          <Field label="Reason, which anyone can read" name="reason" required/>
        }
        <FormButtons action="Save time" on.cancel={@is_open = false}/>
      </form>
    </dialog.Dialog>
  }
}
