// Where a director adds, edits and removes a race's waves, and moves teams between them.
import calls
import editing { Draft }
import icons { Icon }
import widgets/dialog
import ../../share/first_wave { first_wave_id }
import ../../src/races { RaceView }
import ../../src/teams
import ../../src/waves { Wave, WaveDetails }
import ./layout { Field, FormButtons }
import ./wording

pub view WaveSetup(race: RaceView) {
  var is_adding = false

  <section>
    <header>
      <hgroup>
        <h2>"Waves"</h2>
        <p>"The first is the race's start. Choose each team's wave under Teams."</p>
      </hgroup>
      <button on.click={@is_adding = true}><Icon name={icons.plus}/>"Add a wave"</button>
    </header>
    <ol class="list wave-setup">
      for wave in race.waves { <WaveRow race_id={race.id} wave={wave}/> }
    </ol>
  </section>
  if @is_adding {
    <NewWaveDialog race_id={race.id} on.close={@is_adding = false}/>
  }
}

view WaveRow(race_id: Text, wave: Wave) {
  live name = wave.details.name
  live decision = calls.deciding_on(wave)
  var is_editing = false

  fn remove() {
    if await dialog.confirm("Remove {@name}?", accept: "Remove", is_destructive: true) {
      await Server.waves.remove(race_id, @decision.seen)
    }
  }

  <li>
    <div><strong>{@name}</strong><small>{wording.exact_time(wave.details.starts)}</small></div>
    <button class="ghost icon" aria-label="Edit wave {@name}" on.click={@is_editing = true}>
      <Icon name={icons.pencil}/>
    </button>
    <button
      class="ghost icon"
      aria-label="Remove wave {@name}"
      disabled={wave.id == first_wave_id}
      on.click={await remove()}
    >
      <Icon name={icons.trash_2}/>
    </button>
    if @is_editing {
      <WaveEditor race_id={race_id} wave={wave} on.close={@is_editing = false}/>
    }
  </li>
}

view NewWaveDialog(race_id: Text, on.close) {
  var draft = Draft<WaveDetails>.blank()

  <dialog.Dialog aria-label="Add a wave" on.close={on.close()}>
    <h2>"Add a wave"</h2>
    <form
      edits={edit @draft}
      key={race_id}
      on.submit={
        _ = await Server.waves.add(race_id, form)
        await on.close()
      }
    >
      <WaveFields wave={edit @draft}/>
      <FormButtons action="Add wave" on.cancel={on.close()}/>
    </form>
  </dialog.Dialog>
}

view WaveEditor(race_id: Text, wave: Wave, on.close) {
  var draft = Draft.of(wave.details)

  <dialog.Dialog aria-label="Edit wave" on.close={on.close()}>
    <h2>"Edit {wave.details.name}"</h2>
    <form
      edits={edit @draft}
      key={wave.id}
      on.submit={
        await Server.waves.update(race_id, wave.id, form)
        await on.close()
      }
    >
      <WaveFields wave={edit @draft}/>
      <FormButtons action="Save" on.cancel={on.close()}/>
    </form>
  </dialog.Dialog>
}

view WaveFields(edit wave: Draft<WaveDetails>) {
  <Field label="Wave name" value={edit @wave.name} required/>
  <Field label="Start" type="datetime-local" step="1" value={edit @wave.starts} required/>
  <p class="muted">"It has to start before every cutoff and every send-off."</p>
}

// `on.move` is told what was done.
pub view MoveTeamsDialog(race: RaceView, on.move: Text, on.close) {
  fn move(bibs: Text, wave_id: Text) {
    moved = await Server.teams.move_to_wave(race.id, bibs, wave_id)
    await on.move("Moved {moved.with_noun("team", "teams")}.")
  }

  <dialog.Dialog aria-label="Move teams" on.close={on.close()}>
    <h2>"Move teams to a wave"</h2>
    <form on.submit={await move(form)}>
      <Field label="Bibs" name="bibs" placeholder="1-40, 52" autocomplete="off" required/>
      <label>
        "To wave"
        <select name="wave_id" required>
          <option value="">"Choose one"</option>
          <WaveOptions waves={race.waves}/>
        </select>
      </label>
      <FormButtons action="Move" on.cancel={on.close()}/>
    </form>
  </dialog.Dialog>
}

pub view WaveOptions(waves: List<Wave>) {
  for wave in waves {
    <option value={wave.id}>{wording.wave(wave.details)}</option>
  }
}
