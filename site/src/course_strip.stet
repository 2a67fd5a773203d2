// The course from left to right, with how many teams have reached each point.
import ../../src/races { RaceView }
import ../../src/standings { PointProgress }
import ./wording

pub view CourseStrip(race: RaceView, progress: List<PointProgress>, team_count: Size) {
  <ol class="course-strip" aria-label="Course">
    for it in progress key it.point.id {
      <li class.all-in={team_count > 0 and it.arrived == team_count}>
        <a href="/races/{race.id}/points/{it.point.id}">
          <span class="track">
            <span style.width="{100 * it.arrived / max(1, team_count)}%"></span>
          </span>
          <strong>{it.point.details.name}</strong>
          <small>
            "{wording.distance(it.point, race.details.unit)} · {it.arrived} of {team_count} in"
          </small>
          match it.send_off {
            some(:time(time)) => <small class="sent-off">
              "Sent off {wording.day_and_time(time)}"
            </small>
            some(:nobody_sent_off) => <small>{wording.nobody_sent_off}</small>
            none => <small>{wording.cutoff(it.point)}</small>
          }
        </a>
      </li>
    }
  </ol>
}
