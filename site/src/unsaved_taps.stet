// Tells a marshal about taps that the server hasn't saved. It's on every screen, since they may
// have moved on before the signal comes back.
import browser
import ./taps { Tap }
import ./wording

pub view UnsavedTaps() {
  task lower_notices {
    run while taps.unsaved.is_empty()

    lift_notices(0.0)
  }

  if not taps.unsaved.is_empty() { <TapList/> }
}

view TapList() {
  live waiting = taps.unsaved.filter(tap => tap.is_waiting())

  // Most taps are saved in a moment, and needn't be listed.
  var is_slow = false

  task grow_impatient {
    await sleep(2s)
    @is_slow = true
  }

  if @is_slow {
    <aside
      class="unsaved-taps stack"
      aria-label="Times not saved yet"
      on.mount={follow_height(element)}
    >
      for tap in taps.unsaved key tap.key() {
        if not tap.is_waiting() { <TapRow tap={tap}/> }
      }
      if not @waiting.is_empty() {
        <details>
          <summary>
            "{@waiting.size.with_noun("time is", "times are")} kept on this device until saved."
          </summary>
          for tap in @waiting key tap.key() { <TapRow tap={tap}/> }
        </details>
      }
    </aside>
  }
}

// The style sheet puts Stet's own notices above the list, and they're drawn outside it.
fn lift_notices(height: F64) {
  document.document_element.style.set_property("--unsaved-taps-height", "{height}px")
}

fn follow_height(list: HTMLElement) {
  ResizeObserver(_ => lift_notices(list.get_bounding_client_rect().height)).observe(list)
}

view TapRow(tap: Tap) {
  <div class="row">
    <p>
      "{tap.title}, {wording.exact_time(tap.time)}"
      match (tap.is_discarded, tap.refusal) {
        (false, none) => ""
        (false, some(reason)) => ", wasn't saved. {reason}"
        (true, none) => ", is discarded. If it was saved, it will be taken back."
        (true, some(reason)) => ", was saved, and couldn't be taken back. {reason}"
      }
    </p>
    if tap.refusal is not none {
      <button class="small" on.click={taps.send(tap)}>"Try again"</button>
    }
    if not tap.is_discarded {
      <button class="small" aria-label="Discard {tap.title}" on.click={taps.discard(tap)}>
        "Discard"
      </button>
    } else if tap.refusal is not none {
      <button class="small" aria-label="Leave {tap.title}" on.click={taps.discard(tap)}>
        "Leave it"
      </button>
    }
  </div>
}
