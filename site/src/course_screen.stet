// Where a director lays out the course, and gives each point its marshals.
import calls
import editing { Draft }
import icons { Icon }
import widgets/combobox { MultiSelect, Option }
import widgets/dialog
import ../../src/course { CoursePoint, PointDetails, StaffedPoint }
import ../../src/people { Person }
import ../../src/races { Unit }
import ./closing_panel { DeleteRaceButton }
import ./layout { Field, FormButtons }
import ./person_options { option_for, options_matching }
import ./race_form { RaceEditor }
import ./race_layout { RaceLayout }
import ./wave_setup { WaveSetup }
import ./wording

view CourseScreen(race_id: Text) at "/races/{race_id}/course" in RaceLayout {
  live race = await Server.races.get(race_id)
  live staffed = await Server.course.with_marshals(race_id)
  live everyone = await Server.people.list()
  live unit = @race.details.unit
  var is_adding = false
  var is_editing = false

  <header>
    <hgroup>
      <h2>"Course and marshals"</h2>
      <p>"Add the point at the end of each leg. The furthest one is the finish."</p>
    </hgroup>
    <div class="row">
      <DeleteRaceButton race={@race}/>
      <button on.click={@is_editing = true}>"Edit race"</button>
      <button class="primary" on.click={@is_adding = true}>
        <Icon name={icons.plus}/>
        "Add a point"
      </button>
    </div>
  </header>
  if @staffed.is_empty() { <p class="empty">"The course has no points yet."</p> }
  <ol class="list course-setup">
    for it in @staffed key it.point.id {
      <PointRow race_id={race_id} staffed={it} unit={@unit} everyone={@everyone}/>
    }
  </ol>
  <WaveSetup race={@race}/>
  if @is_adding {
    <NewPointDialog race_id={race_id} unit={@unit} on.close={@is_adding = false}/>
  }
  if @is_editing {
    <RaceEditor race={@race} on.close={@is_editing = false}/>
  }
}

view PointRow(race_id: Text, staffed: StaffedPoint, unit: Unit, everyone: List<Person>) {
  live point = staffed.point
  live name = @point.details.name
  live decision = calls.deciding_on(@point)
  var is_editing = false

  fn remove() {
    if await dialog.confirm("Remove {@name}?", accept: "Remove", is_destructive: true) {
      await Server.course.remove_point(race_id, @decision.seen)
    }
  }

  <li>
    <span class="leg-number">"{@point.leg}"</span>
    <div class="about">
      <strong>{@name}</strong>
      <small>{wording.point_facts(@point, unit)}</small>
    </div>
    <MarshalPicker race_id={race_id} staffed={staffed} everyone={everyone}/>
    <button class="ghost icon" aria-label="Edit {@name}" on.click={@is_editing = true}>
      <Icon name={icons.pencil}/>
    </button>
    <button class="ghost icon" aria-label="Remove {@name}" on.click={await remove()}>
      <Icon name={icons.trash_2}/>
    </button>
    if @is_editing {
      <PointEditor race_id={race_id} point={@point} unit={unit} on.close={@is_editing = false}/>
    }
  </li>
}

view MarshalPicker(race_id: Text, staffed: StaffedPoint, everyone: List<Person>) {
  var search = ""
  live chosen = staffed.marshal_ids.filter_map(id => option_for(everyone, id))

  fn choose(picked: List<Option>) {
    for added in picked.filter(option => not @chosen.has(option)) {
      Server.course.set_marshal(race_id, staffed.point.id, added.value, true)
    }

    for dropped in @chosen.filter(option => not picked.has(option)) {
      Server.course.set_marshal(race_id, staffed.point.id, dropped.value, false)
    }
  }

  <div class="marshals">
    <MultiSelect
      aria-label="Marshals at {staffed.point.details.name}"
      placeholder="Add a marshal"
      chosen={@chosen}
      options={options_matching(everyone, @search)}
      on.search={@search = value}
      on.change={choose(value)}
    />
  </div>
}

view NewPointDialog(race_id: Text, unit: Unit, on.close) {
  var draft = Draft<PointDetails>.blank()

  <dialog.Dialog aria-label="Add a point" on.close={on.close()}>
    <h2>"Add a point"</h2>
    <form
      edits={edit @draft}
      key={race_id}
      on.submit={
        _ = await Server.course.add_point(race_id, form)
        await on.close()
      }
    >
      <PointFields point={edit @draft} unit={unit}/>
      <FormButtons action="Add point" on.cancel={on.close()}/>
    </form>
  </dialog.Dialog>
}

view PointEditor(race_id: Text, point: CoursePoint, unit: Unit, on.close) {
  var draft = Draft.of(point.details)

  <dialog.Dialog aria-label="Edit point" on.close={on.close()}>
    <h2>"Edit {point.details.name}"</h2>
    <form
      edits={edit @draft}
      key={point.id}
      on.submit={
        await Server.course.edit_point(race_id, point.id, form)
        await on.close()
      }
    >
      <PointFields point={edit @draft} unit={unit}/>
      <FormButtons action="Save" on.cancel={on.close()}/>
    </form>
  </dialog.Dialog>
}

view PointFields(edit point: Draft<PointDetails>, unit: Unit) {
  <Field label="Place" value={edit @point.name} required/>
  <Field
    label="Distance from the start, in {unit.name}"
    inputmode="decimal"
    value={edit @point.distance}
    required
  />
  <Field label="Cutoff" type="datetime-local" value={edit @point.cutoff}/>
  <p class="muted">
    "From the cutoff on, a marshal can send off the waiting runners. Leave it blank at the finish, or if runners always wait."
  </p>
}
