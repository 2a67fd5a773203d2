// Tells a marshal about taps that the server hasn't saved. It's on every screen, since they may
// have moved on before the signal comes back.
import ./taps { Tap }
import ./wording

pub view UnsavedTaps() {
  if not taps.unsaved.is_empty() { <Notice/> }
}

view Notice() {
  live waiting = taps.unsaved.filter(tap => tap.refusal is none)

  // Most taps are saved in a moment, and need no notice.
  var is_slow = false

  task grow_impatient {
    await sleep(2s)
    @is_slow = true
  }

  if @is_slow {
    <aside class="unsaved-taps stack" aria-label="Times not saved yet">
      for tap in taps.unsaved key tap.key() {
        if tap.refusal is not none { <TapRow tap={tap}/> }
      }
      if not @waiting.is_empty() {
        <details>
          <summary>
            "{@waiting.size.with_noun("time is", "times are")} kept on this device until saved."
          </summary>
          for tap in @waiting key tap.key() { <TapRow tap={tap}/> }
        </details>
      }
    </aside>
  }
}

view TapRow(tap: Tap) {
  <div class="row">
    <p>
      "{tap.title}, {wording.exact_time(tap.time)}"
      if tap.refusal is some(reason) { ", wasn't saved. {reason}" }
    </p>
    if tap.refusal is not none {
      <button class="small" on.click={taps.send(tap)}>"Try again"</button>
    }
    <button class="small" aria-label="Discard {tap.title}" on.click={taps.forget(tap)}>
      "Discard"
    </button>
  </div>
}
