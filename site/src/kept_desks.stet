// A copy of each desk that this marshal has opened on this device, for when there's no signal.
// They're in the account's own storage, which a sign-out erases.
import browser
import json { Json }
import router
import ../../src/desk { Desk }
import ../../src/races { RaceDetails }

pub data KeptDesk { race_id: Text, race: RaceDetails, desk: Desk }

// A copy that a later release can't read is ignored, and replaced when the desk is next opened.
// Phones already hold copies in which the desk is named "post".
KeptDesk is Json { desk as "post" }

const key_prefix = "desk "

fn key(race_id: Str, point_id: Str) -> Text { "{key_prefix}{race_id} {point_id}" }

fn read_copy(stored_key: Str) -> KeptDesk? {
  json.try_decode<KeptDesk>(try Storage.get(:local, stored_key))
}

pub fn find(race_id: Str, point_id: Str) -> KeptDesk? { read_copy(key(race_id, point_id)) }

pub fn all() -> List<KeptDesk> {
  Storage.keys(:local).filter(it => it.starts_with(key_prefix)).filter_map(it => read_copy(it))
}

// Whether this page has had any point's screen from the server.
var has_heard = false

// Takes what the server has just said of a point. Gives false if the device has no room for it.
pub fn keep(kept: KeptDesk) -> Bool {
  @has_heard = true
  text = if kept.desk.may_record { some(json.encode(kept)) } else { none }
  Storage.set(:local, key(kept.race_id, kept.desk.point.id), text)
}

pub fn forget(race_id: Str, point_id: Str) { _ = Storage.set(:local, key(race_id, point_id), none) }

// If the address is a desk's, and there's a copy of that, this goes to the copy.
pub fn fall_back() {
  ["races", race_id, "points", point_id] = router.segments() else return
  if find(race_id, point_id) is not none {
    router.replace("/races/{race_id}/points/{point_id}/kept")
  }
}

// Going from a copy to the real desk scrolls to the top, which would put another team's button
// under the marshal's finger. These two undo that.
var scrolled: F64? = none

pub fn note_scroll() { @scrolled = window.scroll_y }

pub fn restore_scroll() {
  if @scrolled.take() is some(top) { window.scroll_to(top: top) }
}

// A weak signal can leave a call unanswered for half a minute, and runners won't wait for that.
task open_without_waiting {
  await sleep(2s)
  if router.arrival is :loaded and not @has_heard { fall_back() }
}
