// The rows that the server saves. A form shows the message that follows each `where`.
import server/store
import ../share/first_wave { first_wave_id }

pub type UserName = Text
  where not it.is_blank() and it.char_count() <= 100, "Enter a name of up to 100 characters."

pub type Name = Text
  where not it.is_blank() and it.char_count() <= 60, "Enter a name of up to 60 characters."

// ## Races

pub type Unit = km | miles

// A change to the start or a cutoff, made once the race had a time. A point may have no cutoff.
pub data Move { was: Moment?, time: Moment?, author_id: Text, entered: Moment }

pub data RaceDetails { name: Name, starts: Moment, unit: Unit = :km }

// A sign-off sets `needs_send_offs`. So a final race lacks it only if an earlier release made it
// final, when a send-off that nobody recorded wasn't a missing time.
pub data Race {
  details: RaceDetails,
  is_final: Bool = false,
  needs_send_offs: Bool = false,
  start_moves: List<Move> = [],
  first_wave_name: Name = "Main",
}

pub fn Race.excuses_send_offs(self) -> Bool { @is_final and not @needs_send_offs }

pub type Hundredths = Decimal(2)
pub type Distance = Hundredths where it > 0, "Enter a distance of more than 0."

// Where a leg ends. Its distance is from the start.
pub data PointDetails { name: Name, distance: Distance, cutoff: Moment? = none }

pub data Point {
  details: PointDetails,
  marshal_ids: List<Text> = [],
  cutoff_moves: List<Move> = [],
}

// ## Waves

pub data WaveDetails { name: Name, starts: Moment }
pub data LaterWave { details: WaveDetails }

// Any wave, the first included, as it's shown.
pub data Wave { key id: Text, details: WaveDetails }

// The log's lines for a later wave's start and for a team's wave. They outlast both, so they have
// the names of the time.
pub data WaveMove { wave: Name, move: Move }

pub data TeamMove {
  team: Name,
  was: WaveDetails,
  wave: WaveDetails,
  author_id: Text,
  entered: Moment,
}

// ## Teams

pub type Bib = Int where 1 <= it <= 99_999, "Enter a number from 1 to 99999."
pub type RunnerName = Text where it.char_count() <= 60, "Keep the name to 60 characters."

pub data TeamDetails {
  bib: Bib,
  name: Name,
  captain_id: Text? = none,
  wave_id: Text = first_wave_id,
}

// Who runs each leg, in order.
pub data Lineup { runners: List<RunnerName> = [] }

pub data Team { details: TeamDetails, lineup: Lineup = Lineup {} }

// ## Times

// This stands for the send-off in a key whose other values are teams' ids.
pub const send_off_key = "send-off"

pub type Subject = send_off | arrival(team_id: Text)

// The place for one time on a race's timesheet.
pub data Slot { point_id: Text, subject: Subject }

pub fn Slot.key(self, race_id: Str) -> (Text, Text, Text) {
  // So no two slots share a row, in one race or in two. `times.check_slot` rules out the exception.
  claim result.0 == race_id
  claim Slot.from_key(result) == self or @subject == :arrival(send_off_key)

  match @subject {
    :send_off => (race_id, @point_id, send_off_key)
    :arrival(team_id) => (race_id, @point_id, team_id)
  }
}

pub fn Slot.from_key(key: (Text, Text, Text)) -> Slot {
  Slot { point_id: key.1, subject: if key.2 == send_off_key { :send_off } else { :arrival(key.2) } }
}

pub type Reason = Text
  where not it.is_blank() and it.char_count() <= 500, "Say why, in up to 500 characters."

// A confirmation is a director's word that the entry before it stands.
pub type Source = marshal | correction(reason: Reason) | confirmation

// What a slot can have on record. The second case is only for a send-off's.
pub type Mark = time(Moment) | nobody_sent_off

pub fn as_mark(time: Moment?) -> Mark? { :time(try time) }

pub fn Mark.to_the_second(self) -> Mark {
  if self is :time(time) { :time(time.round_down(1s)) } else { self }
}

// Someone's say on a slot. If they took its time away, `mark` is none.
pub data Entry { mark: Mark?, source: Source, author_id: Text, entered: Moment }

pub fn Entry.time(self) -> Moment? {
  if @mark is some(:time(time)) { time } else { none }
}

pub fn Entry.reason(self) -> Text? {
  if @source is :correction(reason) { reason } else { none }
}

// The latest entry counts, and the rest are its history, oldest first.
pub data Timing { latest: Entry, earlier: List<Entry> = [] }

// The entry that gave the slot what it has now, which confirmations since then have only repeated.
pub fn Timing.origin(self) -> Entry? {
  if @latest.source is not :confirmation { return @latest }
  @earlier.last_where(entry => entry.source is not :confirmation)
}

// ## Queries

pub type Message = Text
  where not it.is_blank() and it.char_count() <= 1_000, "Write a message of up to 1,000 characters."

// A correction with no time takes the time away. Only a time is corrected, and only a query about
// a start moves its team.
pub type Verdict = corrected(time: Mark?) | stands | moved(wave: Wave)

pub data Answer { verdict: Verdict, reply: Message, director_id: Text }

// `time_then` and `wave_then` are what was on record when the captain asked.
pub data TimeTopic { slot: Slot, time_then: Mark?, suggested: Mark? }
pub data StartTopic { wave_then: Wave, suggested: Wave? }
pub type Topic = time(TimeTopic) | start(StartTopic)

pub data TeamQuery {
  topic: Topic,
  message: Message,
  captain_id: Text,
  asked: Moment,
  answer: Answer? = none,
}

// ## Queries from before there were waves

data TimeQueryV2 {
  slot: Slot,
  time_then: Mark?,
  suggested: Mark?,
  message: Message,
  captain_id: Text,
  asked: Moment,
  answer: Answer? = none,
}

pub TeamQuery is store.Row {
  version = 3
  fn upgrade(take old: TimeQueryV2) -> TeamQuery {
    TeamQuery {
      topic: :time(TimeTopic {
        slot: old.slot,
        time_then: old.time_then,
        suggested: old.suggested,
      }),
      message: old.message,
      captain_id: old.captain_id,
      asked: old.asked,
      answer: old.answer,
    }
  }
}

// ## Rows from before there were Marks

data EntryV1 { time: Moment?, source: Source, author_id: Text, entered: Moment }
pub EntryV1 is store.Row

pub Entry is store.Row {
  version = 2
  fn upgrade(take old: EntryV1) -> Entry {
    Entry {
      mark: as_mark(old.time),
      source: old.source,
      author_id: old.author_id,
      entered: old.entered,
    }
  }
}

type VerdictV1 = corrected(time: Moment?) | stands

data AnswerV1 { verdict: VerdictV1, reply: Message, director_id: Text }

data TimeQueryV1 {
  slot: Slot,
  time_then: Moment?,
  suggested: Moment?,
  message: Message,
  captain_id: Text,
  asked: Moment,
  answer: AnswerV1? = none,
}

pub TimeQueryV1 is store.Row

pub TimeQueryV2 is store.Row {
  version = 2
  fn upgrade(take old: TimeQueryV1) -> TimeQueryV2 {
    TimeQueryV2 {
      slot: old.slot,
      time_then: as_mark(old.time_then),
      suggested: as_mark(old.suggested),
      message: old.message,
      captain_id: old.captain_id,
      asked: old.asked,
      answer: old.answer.map(it => Answer {
        verdict: if it.verdict is :corrected(time) { :corrected(as_mark(time)) } else { :stands },
        reply: it.reply,
        director_id: it.director_id,
      }),
    }
  }
}
