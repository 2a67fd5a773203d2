// The rows that the server saves. A form shows the message that follows each `where`.

pub type UserName = Text
  where not it.is_blank() and it.char_count() <= 100, "Enter a name of up to 100 characters."

pub type Name = Text
  where not it.is_blank() and it.char_count() <= 60, "Enter a name of up to 60 characters."

// ## Races

pub type Unit = km | miles

pub data RaceDetails { name: Name, starts: Moment, unit: Unit = :km }

// A sign-off sets `needs_send_offs`. So a final race lacks it only if an earlier release made it
// final, when a send-off that nobody recorded wasn't a missing time.
pub data Race { details: RaceDetails, is_final: Bool = false, needs_send_offs: Bool = false }

pub fn Race.excuses_send_offs(self) -> Bool { @is_final and not @needs_send_offs }

pub type Hundredths = Decimal(2)
pub type Distance = Hundredths where it > 0, "Enter a distance of more than 0."

// Where a leg ends. Its distance is from the start.
pub data PointDetails { name: Name, distance: Distance, cutoff: Moment? = none }
pub data Point { details: PointDetails, marshal_ids: List<Text> = [] }

// ## Teams

pub type Bib = Int where 1 <= it <= 99_999, "Enter a number from 1 to 99999."
pub type RunnerName = Text where it.char_count() <= 60, "Keep the name to 60 characters."

pub data TeamDetails { bib: Bib, name: Name, captain_id: Text? = none }

// Who runs each leg, in order.
pub data Lineup { runners: List<RunnerName> = [] }

pub data Team { details: TeamDetails, lineup: Lineup = Lineup {} }

// ## Times

// This stands for the send-off in a key whose other values are teams' ids.
pub const send_off_key = "send-off"

pub type Subject = send_off | arrival(team_id: Text)

// The place for one time on a race's timesheet.
pub data Slot { point_id: Text, subject: Subject }

pub fn Slot.key(self, race_id: Str) -> (Text, Text, Text) {
  // So no two slots share a row, in one race or in two. `times.check_slot` rules out the exception.
  claim result.0 == race_id
  claim Slot.from_key(result) == self or @subject == :arrival(send_off_key)

  match @subject {
    :send_off => (race_id, @point_id, send_off_key)
    :arrival(team_id) => (race_id, @point_id, team_id)
  }
}

pub fn Slot.from_key(key: (Text, Text, Text)) -> Slot {
  Slot { point_id: key.1, subject: if key.2 == send_off_key { :send_off } else { :arrival(key.2) } }
}

pub type Reason = Text
  where not it.is_blank() and it.char_count() <= 500, "Say why, in up to 500 characters."

pub type Source = marshal | correction(reason: Reason)

// Someone's say on a slot. If they took its time away, `time` is none.
pub data Entry { time: Moment?, source: Source, author_id: Text, entered: Moment }

pub fn Entry.reason(self) -> Text? {
  if @source is :correction(reason) { reason } else { none }
}

// The latest entry counts, and the rest are its history, oldest first.
pub data Timing { latest: Entry, earlier: List<Entry> = [] }

// ## Queries

pub type Message = Text
  where not it.is_blank() and it.char_count() <= 1_000, "Write a message of up to 1,000 characters."

// A correction with no time takes the time away.
pub type Verdict = corrected(time: Moment?) | stands

pub data Answer { verdict: Verdict, reply: Message, director_id: Text }

// `time_then` is what was on record when the captain asked.
pub data TimeQuery {
  slot: Slot,
  time_then: Moment?,
  suggested: Moment?,
  message: Message,
  captain_id: Text,
  asked: Moment,
  answer: Answer? = none,
}
