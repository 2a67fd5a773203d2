// The forms that add a race and edit its details.
import editing { Draft }
import router
import widgets/dialog
import ../../src/races { RaceDetails, RaceView, Unit }
import ./layout { Field, FormButtons }
import ./wording

pub view NewRaceDialog(on.close) {
  var draft = Draft<RaceDetails>.blank()

  <dialog.Dialog aria-label="New race" on.close={on.close()}>
    <h2>"New race"</h2>
    <form
      edits={edit @draft}
      key={1}
      on.submit={
        id = await Server.races.create(form)
        router.push("/races/{id}/course")
      }
    >
      <RaceFields race={edit @draft}/>
      <FormButtons action="Create race" on.cancel={on.close()}/>
    </form>
  </dialog.Dialog>
}

pub view RaceEditor(race: RaceView, on.close) {
  var draft = Draft.of(race.details)

  <dialog.Dialog aria-label="Edit race" on.close={on.close()}>
    <h2>"Edit race"</h2>
    <form
      edits={edit @draft}
      key={race.id}
      on.submit={
        await Server.races.update(race.id, form)
        await on.close()
      }
    >
      <RaceFields race={edit @draft}/>
      if wording.names_waves(race) {
        <p class="muted">"This start is the first wave's. Moving it moves no other wave."</p>
      }
      <FormButtons action="Save" on.cancel={on.close()}/>
    </form>
  </dialog.Dialog>
}

view RaceFields(edit race: Draft<RaceDetails>) {
  <Field label="Race name" value={edit @race.name} required/>
  <Field label="Start" type="datetime-local" step="1" value={edit @race.starts} required/>
  <label>
    "Distances in"
    <select value={edit @race.unit}>
      for unit in Unit.all { <option value={unit.name}>{unit.name}</option> }
    </select>
  </label>
}
