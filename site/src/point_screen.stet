// One point on the course, with its send-off and its arrivals.
import extra/data_table
import ../../share/stopwatch
import ../../src/course { CoursePoint }
import ../../src/desk { Desk, DeskTeam }
import ../../src/races
import ./kept_desks { KeptDesk }
import ./layout { Bib }
import ./marshal_desk { MarshalDesk }
import ./race_layout { RaceLayout }
import ./time_editor { ChangeButtons, TimeOfDay }
import ./wording

view PointScreen(
  race_id: Text,
  point_id: Text,
) at "/races/{race_id}/points/{point_id}" in RaceLayout {
  live race = await Server.races.get(race_id)
  live desk = await Server.desk.get(race_id, point_id)
  var is_kept = true

  task stay_in_place { kept_desks.restore_scroll() }

  task keep_a_copy {
    restart on @race, @desk

    @is_kept = kept_desks.keep(KeptDesk { race_id, race: @race.details, desk: @desk })
  }

  <PointHeading point={@desk.point} unit={@race.details.unit}/>
  if @desk.may_record {
    <MarshalDesk race_id={race_id} starts={@race.details.starts} desk={@desk}/>
    if not @is_kept {
      <p class="alert">"This phone can't store the desk, so don't reload it with no signal."</p>
    }
  }
  <div class="flow point-record">
    if not @desk.point.is_finish { <SendOffRecord race_id={race_id} desk={@desk}/> }
    <Arrivals race_id={race_id} teams={@desk.teams}/>
  </div>
}

pub view PointHeading(point: CoursePoint, unit: races.Unit) {
  <title>{point.details.name}</title>
  <header>
    <hgroup>
      <h2 class="screen-title">{point.details.name}</h2>
      <p>"End of leg {point.leg} · {wording.point_facts(point, unit)}"</p>
    </hgroup>
  </header>
}

view SendOffRecord(race_id: Text, desk: Desk) {
  live has_cutoff = desk.point.details.cutoff is not none

  <div class="row send-off-record">
    <strong>"Group send-off"</strong>
    <div><TimeOfDay shown={desk.send_off}/></div>
    <ChangeButtons race_id={race_id} shown={desk.send_off} is_for_marshals={@has_cutoff}/>
  </div>
}

view Arrivals(race_id: Text, teams: List<DeskTeam>) {
  // The latest arrival comes first, since that's the one a marshal may need to mend.
  live in_order =
    teams.sorted_by(team => (team.arrival.time is none, -(team.arrival.time?.seconds() else 0)))
  live columns = [
    data_table.column("name", "Team", sortable: false),
    data_table.column("runner", "Runner", sortable: false),
    data_table.column("arrived", "Arrived", cell_class: "wrap", has_data: false),
    data_table.column("deficit", "After the send-off", sortable: false, width: 150),
    data_table.actions_column("Actions", width: 260),
  ]
  live table = data_table.table(@in_order, team => team.id, @columns, is_paged: false)

  <h3>"{teams.count(team => team.arrival.time is not none)} of {teams.size} have arrived"</h3>
  <data_table.Table table={@table} label="Arrivals" empty="No teams have been entered yet.">
    view cell(team, field) {
      match field {
        "name" => <div class="team">
          <Bib number={team.bib}/>
          <a href="/races/{race_id}/team/{team.id}">{team.name}</a>
        </div>
        "runner" => "{team.runner}"
        "arrived" => <TimeOfDay shown={team.arrival}/>
        "deficit" => if team.deficit > 0 {
          <span class="deficit">"+{stopwatch.short(team.deficit)}"</span>
        }
        else => <ChangeButtons race_id={race_id} shown={team.arrival}/>
      }
    }
  </data_table.Table>
}
