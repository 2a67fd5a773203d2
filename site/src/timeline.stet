// A team's legs from its own start. Where two bars overlap, two runners were out at once, and
// that overlap is the hidden deficit.
import ../../share/stopwatch
import ../../src/splits { Split }
import ./wording

pub view Timeline(legs: List<Split>) {
  live length = max(1, legs.filter_map(split => split.ended).max() else 1)

  <figure class="timeline">
    for split in legs {
      <span class="who">{wording.runner(split.runner, split.leg)}</span>
      <div class="lane" data-leg={split.leg}>
        if split.began is some(began) and split.time is some(time) {
          // A runner who set out after the next send-off overlaps for the whole of their leg.
          overlap = min(split.deficit, time)
          <Bar class="run" from={began} seconds={time} length={@length}/>
          if overlap > 0 {
            <Bar class="overlap" from={began + time - overlap} seconds={overlap} length={@length}/>
          }
        }
      </div>
    }
    <div class="axis"><span>"0:00:00"</span><span>{stopwatch.full(@length)}</span></div>
    <figcaption>
      "Orange is time that a runner was still out after their teammate had been sent off."
    </figcaption>
  </figure>
}

view Bar(from: Int, seconds: Int, length: Int, ...span) {
  <span style.left="{percent(from, length)}%" style.width="{percent(seconds, length)}%" ...></span>
}

fn percent(part: Int, whole: Int) -> F64 { (10_000.0 * F64(part) / F64(whole)).round() / 100.0 }
