// The order on the road beside the true order, with a line for each team. Lines cross wherever a
// send-off has hidden who is really ahead.
import ../../src/standings { Standing }

// `teams` is in true order.
pub view OrderChart(teams: List<Standing>) {
  live placed = teams.filter(team => team.road is not none and team.place is not none)
  live on_road = @placed.sorted_by(team => team.road?.place else 0)
  var pointed: Text? = none

  <figure
    class="order-chart"
    class.is-pointed={@pointed is not none}
    on.pointerleave={@pointed = none}
  >
    <h3>"On the road"</h3>
    <h3 class="right">"True order"</h3>
    <Names class="on-road" teams={@on_road} pointed={edit @pointed}/>
    <svg viewBox="0 0 10 {2 * @placed.size}" preserveAspectRatio="none" aria-hidden="true">
      for true_row, team in @placed key team.id {
        road_row = @on_road.find_where(it => it.id == team.id) else continue
        <line
          x1="0"
          y1={2 * road_row + 1}
          x2="10"
          y2={2 * true_row + 1}
          class.owes={team.deficit > 0}
          class.unsure={team.status is not :complete}
          class.pointed={@pointed == team.id}
        />
      }
    </svg>
    <Names class="in-truth" teams={@placed} pointed={edit @pointed}/>
    <figcaption>"Orange teams have a hidden deficit. Dashed ones are incomplete."</figcaption>
  </figure>
}

view Names(teams: List<Standing>, edit pointed: Text?, ...ol) {
  <ol ...>
    for team in teams {
      <li class.pointed={@pointed == team.id} on.pointerenter={@pointed = team.id}>{team.name}</li>
    }
  </ol>
}
