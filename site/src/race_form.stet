// The forms that add a race and edit its details.
import editing { Draft }
import widgets/dialog
import ../../src/races { RaceDetails, Unit }
import ./layout { Field }

pub view NewRaceDialog(on.close) {
  var draft = Draft<RaceDetails>.blank()

  <dialog.Dialog aria-label="New race" on.close={on.close()}>
    <h2>"New race"</h2>
    <form
      edits={edit @draft}
      key={1}
      on.submit={
        _ = await Server.races.create(form)
        await on.close()
      }
    >
      <RaceFields race={edit @draft}/>
      <footer>
        <button type="button" on.click={on.close()}>"Cancel"</button>
        <button class="primary">"Create race"</button>
      </footer>
    </form>
  </dialog.Dialog>
}

view RaceFields(edit race: Draft<RaceDetails>) {
  <Field label="Race name" value={edit @race.name} required/>
  <Field label="Start" type="datetime-local" step="1" value={edit @race.starts} required/>
  <label>
    "Distances in"
    <select value={edit @race.unit}>
      for unit in Unit.all { <option value={unit.name}>{unit.name}</option> }
    </select>
  </label>
}
