// How times and distances are written. Times of day are in the device's zone.
import locale
import ../../share/stopwatch
import ../../src/course { CoursePoint }
import ../../src/races { RaceView, Unit }
import ../../src/standings { RoadStanding, Standing }
import ../../src/times { Mark }
import ../../src/waves { WaveDetails }

// A relay can run through the night, so this names the day, as in "Sat 2:30 PM".
pub fn day_and_time(at: Moment) -> Text {
  "{locale.moment_date(at, :short_weekday)} {locale.moment_time(at)}"
}

pub fn exact_time(at: Moment) -> Text {
  "{locale.moment_date(at, :short_weekday)} {locale.moment_time(at, :medium)}"
}

pub fn dated_time(at: Moment) -> Text {
  "{locale.moment_date(at)}, {locale.moment_time(at, :medium)}"
}

// A start only shows its seconds if it has any.
pub fn start_time(at: Moment) -> Text {
  if at == at.round_down(1m) { locale.moment_time(at) } else { locale.moment_time(at, :medium) }
}

pub fn wave(it: WaveDetails) -> Text { "{it.name} · {start_time(it.starts)}" }

// A race with only its first wave says nothing about waves.
pub fn names_waves(race: RaceView) -> Bool { race.waves.size > 1 }

// With waves, how long a team took to get somewhere doesn't say who got there first.
pub fn road_time(race: RaceView, road: RoadStanding) -> Text {
  if not names_waves(race) { return stopwatch.full(road.elapsed) }
  locale.moment_time(race.details.starts + road.elapsed * 1s, :medium)
}

pub const confirmed = "Confirmed by a director"
pub const nobody_sent_off = "Nobody was sent off"

pub fn time_or_none(mark: Mark?) -> Text {
  match mark {
    some(:time(time)) => exact_time(time)
    some(:nobody_sent_off) => nobody_sent_off
    none => "No time"
  }
}

pub fn distance(point: CoursePoint, unit: Unit) -> Text {
  "{locale.number(point.details.distance)} {unit.name}"
}

pub fn cutoff(point: CoursePoint) -> Text {
  if point.is_finish { return "Finish" }
  time = point.details.cutoff else return "No cutoff"
  "Cutoff {day_and_time(time)}"
}

pub fn point_facts(point: CoursePoint, unit: Unit) -> Text {
  "{distance(point, unit)} · {cutoff(point)}"
}

pub fn runner(name: Str, leg: Int) -> Text {
  if name.is_blank() { "Runner {leg}" } else { name }
}

pub fn what_is_missing(team: Standing, now: Moment) -> Text {
  starts = team.wave.details.starts
  match team.status {
    :complete => ""
    :out(1) if now < starts => "Starts at {start_time(starts)}"
    :out(leg) => "Out on leg {leg}"
    :no_send_off(point) => "No send-off recorded at {point}"
    :no_time(point) => "No time at {point}"
    :conflict(point) => "Times conflict at {point}"
  }
}

pub fn ordinal(number: Int) -> Text { "{number}{ordinal_suffix(number % 100, number % 10)}" }

table ordinal_suffix(last_two: Int, last: Int) -> Str {
  11..=13 | _ => "th"
  _       | 1 => "st"
  _       | 2 => "nd"
  _       | 3 => "rd"
  _       | _ => "th"
}

expect [1, 2, 3, 4, 11, 13, 21, 112].map(ordinal).join(" ")
  == "1st 2nd 3rd 4th 11th 13th 21st 112th"
