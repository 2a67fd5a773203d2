// Where a director enters teams, and appoints their captains.
import calls
import editing { Draft }
import icons { Icon }
import extra/data_table
import widgets/combobox
import widgets/dialog
import ../../src/people { Person }
import ../../src/teams { EnteredTeam, TeamDetails }
import ./layout { Field, FormButtons }
import ./person_options { option_for, options_matching }
import ./race_layout { RaceLayout }
import ../../src/races { RaceView }
import ./wave_setup { MoveTeamsDialog, WaveOptions }
import ./wording

view TeamsScreen(race_id: Text) at "/races/{race_id}/teams" in RaceLayout {
  live race = await Server.races.get(race_id)
  live entered = await Server.teams.list(race_id)
  live everyone = await Server.people.list()
  live columns = [
    data_table.column("details.name", "Team"),
    data_table.column("details.bib", "Bib"),
    data_table.column("wave", "Wave"),
    data_table.column("captain", "Captain"),
    data_table.column("runners_named", "Runners named"),
    data_table.actions_column("Actions", width: 110),
  ].filter(column => column.field != "wave" or wording.names_waves(@race))
  live table = data_table.table(@entered, team => team.id, @columns, is_paged: false)
  var is_adding = false
  var is_moving = false
  var notice = ""

  <header>
    <hgroup>
      <h2>"Teams"</h2>
      <p>"A captain names their own runners, and can query the team's times."</p>
      <p role="status" class="success">{@notice}</p>
    </hgroup>
    <div class="row">
      if wording.names_waves(@race) {
        <button
          on.click={
            @is_moving = true
            @notice = ""
          }
        >
          "Move teams"
        </button>
      }
      <button class="primary" on.click={@is_adding = true}>
        <Icon name={icons.plus}/>
        "Add a team"
      </button>
    </div>
  </header>
  <data_table.Table table={@table} label="Teams" empty="No teams have been entered yet.">
    view cell(team, field) {
      match field {
        "details.name" => <a href="/races/{race_id}/team/{team.id}">{team.details.name}</a>
        "runners_named" => "{team.runners_named} of {@race.points.size}"
        "actions" => <TeamButtons race={@race} team={team} everyone={@everyone}/>
        else => "{@table.cell_text(team, field)}"
      }
    }
  </data_table.Table>
  if @is_adding {
    <NewTeamDialog race={@race} everyone={@everyone} on.close={@is_adding = false}/>
  }
  if @is_moving {
    <MoveTeamsDialog
      race={@race}
      on.move={
        @notice = value
        @is_moving = false
      }
      on.close={@is_moving = false}
    />
  }
}

view TeamButtons(race: RaceView, team: EnteredTeam, everyone: List<Person>) {
  live name = team.details.name
  live decision = calls.deciding_on(team)
  var is_editing = false

  fn remove() {
    if await dialog.confirm("Remove {@name}?", accept: "Remove", is_destructive: true) {
      await Server.teams.remove(race.id, @decision.seen)
    }
  }

  <div class="row team-buttons">
    <button class="ghost icon" aria-label="Edit {@name}" on.click={@is_editing = true}>
      <Icon name={icons.pencil}/>
    </button>
    <button class="ghost icon" aria-label="Remove {@name}" on.click={await remove()}>
      <Icon name={icons.trash_2}/>
    </button>
  </div>
  if @is_editing {
    <TeamEditor race={race} team={team} everyone={everyone} on.close={@is_editing = false}/>
  }
}

view NewTeamDialog(race: RaceView, everyone: List<Person>, on.close) {
  var draft = Draft<TeamDetails>.blank()

  <dialog.Dialog aria-label="Add a team" on.close={on.close()}>
    <h2>"Add a team"</h2>
    <form
      edits={edit @draft}
      key={race.id}
      on.submit={
        _ = await Server.teams.add(race.id, form)
        await on.close()
      }
    >
      <TeamFields team={edit @draft} race={race} everyone={everyone} captain_id={none}/>
      <FormButtons action="Add team" on.cancel={on.close()}/>
    </form>
  </dialog.Dialog>
}

view TeamEditor(race: RaceView, team: EnteredTeam, everyone: List<Person>, on.close) {
  var draft = Draft.of(team.details)

  <dialog.Dialog aria-label="Edit team" on.close={on.close()}>
    <h2>"Edit {team.details.name}"</h2>
    <form
      edits={edit @draft}
      key={team.id}
      on.submit={
        await Server.teams.update(race.id, team.id, form)
        await on.close()
      }
    >
      <TeamFields
        team={edit @draft}
        race={race}
        everyone={everyone}
        captain_id={team.details.captain_id}
      />
      <FormButtons action="Save" on.cancel={on.close()}/>
    </form>
  </dialog.Dialog>
}

view TeamFields(
  edit team: Draft<TeamDetails>,
  race: RaceView,
  everyone: List<Person>,
  captain_id: Text?,
) {
  var search = ""

  <Field label="Team name" value={edit @team.name} required/>
  <Field label="Bib number" inputmode="numeric" value={edit @team.bib} required/>

  // This stays if the wave that's chosen is removed, so that another can be.
  if wording.names_waves(race) or @team.wave_id.value() != race.waves[0].id {
    <label>
      "Wave"
      <select value={edit @team.wave_id}><WaveOptions waves={race.waves}/></select>
    </label>
  }
  <div class="picker">
    <label for="captain">"Captain, if they have an account"</label>
    <combobox.SelectField
      id="captain"
      value={edit @team.captain_id}
      saved={option_for(everyone, captain_id else "")}
      options={options_matching(everyone, @search)}
      on.search={@search = value}
    />
  </div>
}
