// Where a captain queries one of their team's times, or its start.
import calls
import router
import widgets/dialog
import ../../share/form_start
import ../../src/queries
import ../../src/races { RaceView }
import ../../src/shown_time { ShownTime }
import ../../src/splits { TeamSplits }
import ./layout { FormButtons }
import ./time_fields { Second, TimeFields, typed_mark }
import ./wave_setup { WaveOptions }
import ./wording

const start_key = "start"

pub view QueryButton(race: RaceView, team: TeamSplits) {
  var is_open = false

  <button class="primary" on.click={@is_open = true}>"Query a time"</button>
  if @is_open {
    <QueryForm race={race} team={team} on.close={@is_open = false}/>
  }
}

view QueryForm(race: RaceView, team: TeamSplits, on.close) {
  live choices = times_in_order(team)
  var chosen = ""

  fn raise(
    which: Text,
    time: Moment?,
    second: Second?,
    nobody: Bool?,
    wave_id: Text?,
    message: queries.Message,
  ) {
    if which == start_key {
      await Server.queries.raise_start(race.id, team.standing.id, wave_id, message)
    } else {
      shown = @choices.first_where(it => key_of(it) == which)
        else fail calls.invalid("Choose a time.", field: "which")
      meant = typed_mark(time, second, nobody, form_start.for_captain(shown.clues, Clock.now()))
      await Server.queries.raise(race.id, team.standing.id, shown.slot, meant, message)
    }

    router.push("/races/{race.id}/queries")
  }

  <dialog.Dialog aria-label="Query a time" on.close={on.close()}>
    <h2>"Query a time"</h2>
    // allow(unchecked-edit): This adds a query, and its fields begin empty.
    <form on.submit={await raise(form)}>
      <label>
        "Which time?"
        <select name="which" required on.change={@chosen = value}>
          <option value="">"Choose one"</option>
          if wording.names_waves(race) {
            <option value={start_key}>
              "{team.standing.name} at the start: {wording.wave(team.standing.wave.details)}"
            </option>
          }
          for shown in @choices key key_of(shown) {
            <option value={key_of(shown)}>
              "{shown.title}: {wording.time_or_none(shown.mark)}"
            </option>
          }
        </select>
      </label>
      if @chosen == start_key {
        <label>
          "The wave it should be"
          <select name="wave_id">
            <option value="">"Not sure"</option>
            <WaveOptions waves={race.waves}/>
          </select>
        </label>
      } else {
        <TimeFields
          label="What it should be, if you know"
          slot={@choices.first_where(it => key_of(it) == @chosen)?.slot}
          initial={none}
        />
      }
      <label>
        "What happened?"
        <textarea name="message" required></textarea>
      </label>
      <p class="muted">"Only the directors and your team's captain can read this."</p>
      <FormButtons action="Send query" on.cancel={on.close()}/>
    </form>
  </dialog.Dialog>
}

fn times_in_order(team: TeamSplits) -> List<ShownTime> {
  team.splits.flat_map(split => [split.send_off, some(split.arrival)].filter_map(it => it))
}

fn key_of(shown: ShownTime) -> Text { "{shown.slot.point_id} {shown.slot.subject is :send_off}" }
