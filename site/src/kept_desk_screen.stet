// A marshal's desk as it was last heard. It's outside the layouts, since they wait for the server.
import router
import ../../src/desk
import ./kept_desks { KeptDesk }
import ./layout { Brand, SignOutButton }
import ./marshal_desk { MarshalDesk }
import ./point_screen { PointHeading }
import ./unsaved_taps { UnsavedTaps }

view KeptDeskScreen(race_id: Text, point_id: Text) at "/races/{race_id}/points/{point_id}/kept" {
  var kept = kept_desks.find(race_id, point_id)
  live fresh = Server.desk.get(race_id, point_id)
  live is_gone = @fresh.failure?.kind == :not_found

  task return_to_the_real_desk {
    run while @kept is none or @fresh is not none or @is_gone

    if @is_gone { kept_desks.forget(race_id, point_id) }
    if @kept is some(last) and @fresh is some(desk) {
      _ = kept_desks.keep(KeptDesk { ..last, desk })
    }

    router.replace("/races/{race_id}/points/{point_id}")

    // This screen stays in use until the real one has come.
    while @fresh is not none {
      kept_desks.note_scroll()
      await sleep(50ms)
    }
  }

  // This is laid out as the real screen is, so that no team's button moves when that comes back.
  if @kept is some(last) {
    <div class="shell kept">
      <header><Brand/><div class="row end"><SignOutButton/></div></header>
      <main class="flow">
        <div class="race-heading">
          <h1>{last.race.name}</h1>
          <p class="row">
            <span class="status warning">"No signal. This may be out of date."</span>
          </p>
          <p class="last-heard">"Teams and times are as last heard. Keep tapping."</p>
        </div>
        <PointHeading point={last.desk.point} unit={last.race.unit}/>
        <MarshalDesk race_id={race_id} starts={last.race.starts} desk={@fresh else last.desk}/>
      </main>
      <UnsavedTaps/>
    </div>
  }
}

// For any screen that the server can't be reached for.
pub view KeptDeskLinks() {
  var desks = kept_desks.all()

  task open_the_copy { kept_desks.fall_back() }

  for it in @desks key (it.race_id, it.desk.point.id) {
    <p>
      <a href="/races/{it.race_id}/points/{it.desk.point.id}/kept">
        "Your desk at {it.desk.point.details.name}, in {it.race.name}"
      </a>
    </p>
  }
}
