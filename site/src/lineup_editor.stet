// Where a captain says who runs each leg.
import editing { Draft }
import widgets/dialog
import ../../src/splits { TeamSplits }
import ../../src/teams
import ./layout { Field, FormButtons }

pub view LineupButton(race_id: Text, team: TeamSplits) {
  var is_open = false

  <button on.click={@is_open = true}>"Name the runners"</button>
  if @is_open {
    <LineupEditor race_id={race_id} team={team} on.close={@is_open = false}/>
  }
}

view LineupEditor(race_id: Text, team: TeamSplits, on.close) {
  var draft = Draft.of(team.lineup)

  <dialog.Dialog aria-label="Runners" on.close={on.close()}>
    <h2>"Runners for {team.standing.name}"</h2>
    <form
      edits={edit @draft}
      key={team.standing.id}
      on.submit={
        await Server.teams.name_runners(race_id, team.standing.id, form)
        await on.close()
      }
    >
      <p class="muted">"Anyone following the race can see these names."</p>
      for leg, _ in @draft.runners key leg {
        <Field
          label="Leg {leg + 1}, to {team.splits.get(leg)?.to else "the finish"}"
          value={edit @draft.runners[leg]}
        />
      }
      <FormButtons action="Save" on.cancel={on.close()}/>
    </form>
  </dialog.Dialog>
}
