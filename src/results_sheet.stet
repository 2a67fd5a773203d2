// The standings as a spreadsheet, with every runner's time.
import csv
import error
import server/http { Anyone }
import server/sheets
import server/verbs { Verbs }
import ../share/stopwatch
import ./results_spec
import ./scoring
import ./standings { Standing }
import ./state { State, database }
import ./timesheet { Timesheet }
import ./access

pub fn add_routes(edit router: http.Router<Text>) { router.read("GET /results/:race_id", download) }

fn download(_: Anyone, request: http.Request, race_id: Text) -> http.Response {
  database.read(request, db => {
    sheet = write(db, race_id) catch _ { fail error.not_found() }
    sheets.download("results.csv", sheet)
  })
}

pub fn write(db: State, race_id: Str) -> csv.Writer {
  sheet = Timesheet(db, race_id)
  var formats: List<csv.ColumnFormat> = [:general, :general, :words]
  if db.has_waves(race_id) { formats.push(:words) }
  var writer = csv.Writer.for_people(',', formats)
  var headings: List<Text> = ["Place", "Bib", "Team", "True time", "Hidden deficit"]
  if db.has_waves(race_id) { headings.insert(3, "Wave") }
  for point in sheet.points {
    headings.extend(["Leg {point.leg} runner", "Leg {point.leg} to {point.details.name}"])
  }

  writer.write_row(headings)
  for row in team_rows(db, race_id) { writer.write_row(row) }
  writer
}

fn team_rows(db: State, race_id: Str) -> List<List<Text>> {
  claim if succeeds {
    any lines: List<Standing> {
      results_spec.are_standings(db, race_id, db.course(race_id), lines)
        and result.size == lines.size
        and every index, line in lines {
          results_spec.is_sheet_row(db, race_id, db.course(race_id), line, result[index])
        }
    }
  }

  sheet = Timesheet(db, race_id)
  ranked = standings.rank_teams(db, sheet)
  prove results_spec.are_standings(db, race_id, db.course(race_id), ranked)
  written = ranked.map(team => cells(db, sheet, team))
  prove every index, line in ranked {
    results_spec.is_sheet_row(db, race_id, db.course(race_id), line, written[index])
  }

  written
}

// An incomplete team gets no place and no total, so that sorting the sheet can't promote it.
fn cells(db: State, sheet: Timesheet, team: Standing) -> List<Text> {
  proved require sheet.is_from(db)
  proved require team.total >= 0
    and team.deficit >= 0
    and (team.status is not :complete or team.place is not none)
  claim if succeeds {
    results_spec.is_sheet_row(db, sheet.race_id, sheet.course(), team, result)
  }

  var row: List<Text> = if team.status is :complete and team.place is some(place) {
    ["{place}", "{team.bib}", team.name, stopwatch.full(team.total), stopwatch.full(team.deficit)]
  } else {
    ["Incomplete", "{team.bib}", team.name, "", ""]
  }

  if db.has_waves(sheet.race_id) { row.insert(3, team.wave.details.name) }
  (runners, handoffs) =
    (access.team(db, sheet.race_id, team.id).lineup.runners, sheet.handoffs(db, team.id))
  proof sheet.scorer_agrees(db, team.id, handoffs)
  for leg in 0..handoffs.size {
    invariant results_spec.is_sheet_row(db, sheet.race_id, sheet.course()[..leg], team, row)

    row.push(runners.get(leg) else "")
    row.push(scoring.leg_time(handoffs, leg).map(stopwatch.full) else "")
  }

  row
}
