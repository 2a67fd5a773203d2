// Where a captain queries one of their team's times.
import calls
import router
import widgets/dialog
import ../../src/queries
import ../../src/shown_time { ShownTime }
import ../../src/splits { TeamSplits }
import ../../src/times { Slot }
import ./layout { FormButtons }
import ./time_fields { Second, TimeFields, typed_mark }
import ./wording

pub view QueryButton(race_id: Text, team: TeamSplits) {
  var is_open = false

  <button class="primary" on.click={@is_open = true}>"Query a time"</button>
  if @is_open {
    <QueryForm race_id={race_id} team={team} on.close={@is_open = false}/>
  }
}

view QueryForm(race_id: Text, team: TeamSplits, on.close) {
  live choices = times_in_order(team)
  var chosen: Slot? = none

  fn raise(which: Text, time: Moment?, second: Second?, nobody: Bool?, message: queries.Message) {
    shown = @choices.first_where(it => key_of(it) == which)
      else fail calls.invalid("Choose a time.", field: "which")
    meant = typed_mark(time, second, nobody, shown.around else Clock.now())
    await Server.queries.raise(race_id, team.standing.id, shown.slot, meant, message)
    router.push("/races/{race_id}/queries")
  }

  <dialog.Dialog aria-label="Query a time" on.close={on.close()}>
    <h2>"Query a time"</h2>
    // allow(unchecked-edit): This adds a query, and its fields begin empty.
    <form on.submit={await raise(form)}>
      <label>
        "Which time?"
        <select
          name="which"
          required
          on.change={@chosen = @choices.first_where(it => key_of(it) == value)?.slot}
        >
          <option value="">"Choose one"</option>
          for shown in @choices key key_of(shown) {
            <option value={key_of(shown)}>
              "{shown.title}: {wording.time_or_none(shown.mark)}"
            </option>
          }
        </select>
      </label>
      <TimeFields label="What it should be, if you know" slot={@chosen} initial={none}/>
      <label>
        "What happened?"
        <textarea name="message" required></textarea>
      </label>
      <p class="muted">"Only the directors and your team's captain can read this."</p>
      <FormButtons action="Send query" on.cancel={on.close()}/>
    </form>
  </dialog.Dialog>
}

fn times_in_order(team: TeamSplits) -> List<ShownTime> {
  team.splits.flat_map(split => [split.send_off, some(split.arrival)].filter_map(it => it))
}

fn key_of(shown: ShownTime) -> Text { "{shown.slot.point_id} {shown.slot.subject is :send_off}" }
