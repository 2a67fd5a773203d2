// How times and distances are written. Times of day are in the device's zone.
import locale
import ../../src/course { CoursePoint }
import ../../src/races { Unit }

// A relay can run through the night, so this names the day, as in "Sat 2:30 PM".
pub fn day_and_time(at: Moment) -> Text {
  "{locale.moment_date(at, :short_weekday)} {locale.moment_time(at)}"
}

pub fn point_facts(point: CoursePoint, unit: Unit) -> Text {
  distance = "{locale.number(point.details.distance)} {unit.name}"
  if point.is_finish { return "{distance} · Finish" }
  cutoff = point.details.cutoff else return "{distance} · No cutoff"
  "{distance} · Cutoff {day_and_time(cutoff)}"
}
