// How a time came to be what it is.
import icons { Icon }
import widgets/dialog
import ../../src/history { Act, HistoryLine }
import ./wording

// `title` says which time it is. With no lines, there's no button.
pub view HistoryButton(title: Str, lines: List<HistoryLine>, children: view()) {
  var is_open = false

  if not lines.is_empty() {
    <button class="small" aria-label="History of {title}" on.click={@is_open = true}>
      <Icon name={icons.history}/>children()
    </button>
    if @is_open {
      <dialog.Dialog aria-label="History of {title}" on.close={@is_open = false}>
        // The button takes the focus, so at the foot it would open a long history at its end.
        <header>
          <h2>"History of {title}"</h2>
          <button class="ghost icon" aria-label="Close" on.click={@is_open = false}>
            <Icon name={icons.x}/>
          </button>
        </header>
        <ol class="list history">
          for index, line in lines key index { <Line line={line}/> }
        </ol>
      </dialog.Dialog>
    }
  }
}

view Line(line: HistoryLine) {
  <li>
    <div>
      if line.mark is not none {
        <strong class="time-of-day">{wording.time_or_none(line.mark)}</strong>
      }
      <span>{how(line.act)}</span>
      if line.reason is some(reason) { <q>{reason}</q> }
      // A time may be corrected weeks after the race, so this has its date.
      <small>"Entered {wording.dated_time(line.entered)}"</small>
    </div>
  </li>
}

table how(act: Act) -> Str {
  :recorded          => "Recorded by a marshal"
  :mended            => "Mended by a marshal"
  :taken_by_marshal  => "Taken away by a marshal"
  :corrected         => "Corrected by a director"
  :confirmed         => wording.confirmed
  :taken_by_director => "Taken away by a director"
}
