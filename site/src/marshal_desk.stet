// What a marshal uses during the race: a clock, the send-off, and a button for each team.
import calls
import icons { Icon }
import locale
import ../../share/stopwatch
import ../../src/desk { Desk, DeskTeam }
import ../../src/shown_time { ShownTime }
import ../../src/times
import ./bib_form { BibForm, Refusal }
import ./race_clock { running_clock }
import ./taps
import ./wording

pub view MarshalDesk(race_id: Text, starts: Moment, desk: Desk) {
  live clock = running_clock()
  live has_started = @clock.shown > starts
  var refusal: Refusal? = none

  fn time_of(shown: ShownTime) -> Moment? {
    taps.expected_time(taps.unsaved, race_id, shown.slot, shown.time)
  }

  fn tap(shown: ShownTime) {
    @refusal = none
    taps.make(race_id, shown.slot, shown.title)
  }

  // This has no time to lose, so it isn't a tap, and it needs a signal.
  fn say_nobody() {
    // allow(unchecked-edit): It's only offered while nothing is on record.
    await Server.times.amend(race_id, desk.send_off.slot, calls.Seen.of(none), :nobody_sent_off)
  }

  fn tap_bib(typed: Str) -> Refusal? {
    if not @has_started { return :too_early }
    bib = bib_form.read_bib(typed) else return :unreadable
    team = desk.teams.first_where(it => it.bib == bib) else return :no_team(bib)
    if time_of(team.arrival) is not none { return :has_arrived(team.name) }
    tap(team.arrival)
    none
  }

  <div class="desk-top">
    <div class="clock" role="timer">
      <strong>{locale.moment_time(@clock.shown, :medium)}</strong>
      if @has_started {
        <span>"Race time {stopwatch.full((@clock.shown - starts).seconds())}"</span>
      } else {
        <span>"Starts in {stopwatch.short((starts - @clock.shown).seconds())}"</span>
      }
    </div>
    if desk.point.details.cutoff is some(cutoff) and not desk.point.is_finish {
      <SendOff
        time_left={cutoff - @clock.shown}
        sent={time_of(desk.send_off)}
        waiting={desk.teams.filter(team => time_of(team.arrival) is none)}
        has_late_team={desk.teams.any(
          team => time_of(team.arrival) is some(time) and time.round_down(1s) > cutoff
        )}
        is_nobody={desk.send_off.mark == :nobody_sent_off}
        on.send={tap(desk.send_off)}
        on.nobody={await say_nobody()}
      />
    }
  </div>
  <BibForm
    is_open={@has_started}
    refusal={@refusal}
    on.enter={
      @refusal = tap_bib(value)
      if @refusal is not none { Window.focus(bib_form.field_id) }
    }
  />

  // A team keeps its place once it has arrived, so that no button moves under a finger.
  <div class="tiles">
    for team in desk.teams {
      <Tile
        team={team}
        time={time_of(team.arrival)}
        is_open={@has_started}
        is_early={team.starts is some(wave_start) and @clock.shown < wave_start}
        on.tap={tap(team.arrival)}
      />
    }
  </div>
}

view SendOff(
  time_left: Duration,
  sent: Moment?,
  waiting: List<DeskTeam>,
  has_late_team: Bool,
  is_nobody: Bool,
  on.send,
  on.nobody,
) {
  live runners = waiting.size.with_noun("runner", "runners")
  live is_undecided = sent is none and not is_nobody and time_left <= 0s
  live is_due = @is_undecided and not waiting.is_empty()

  <div class="send-off" class.due={@is_due}>
    <div>
      if is_nobody {
        <strong>{wording.nobody_sent_off}</strong>
        <span>"{@runners} still to arrive"</span>
      } else if sent is some(time) {
        <strong>"Sent off at {locale.moment_time(time, :medium)}"</strong>
        <span>"{@runners} still to arrive"</span>
      } else if waiting.is_empty() and has_late_team {
        <strong>"No send-off is recorded"</strong>
        <span>"A team missed the cutoff."</span>
      } else if waiting.is_empty() {
        <strong>"No send-off needed"</strong>
        <span>"Every team has arrived."</span>
      } else {
        <strong>
          if @is_due {
            "The cutoff has come"
          } else {
            "Cutoff in {stopwatch.short(time_left.round_up(1s).seconds())}"
          }
        </strong>
        <span>"Waiting: {waiting.map(team => "{team.bib}").join(", ")}"</span>
      }
    </div>
    // These stay once they've been pressed, so that the teams' buttons don't move.
    <button class="primary" disabled={not @is_due} on.click={on.send()}>
      <Icon name={icons.flag}/>
      if sent is none { "Send off {@runners}" } else { "Sent off" }
    </button>
    <button class="nobody" disabled={not @is_undecided} on.click={await on.nobody()}>
      {wording.nobody_sent_off}
    </button>
  </div>
}

// A team whose wave hasn't gone can still be tapped, since it may have left with another.
view Tile(team: DeskTeam, time: Moment?, is_open: Bool, is_early: Bool, on.tap) {
  live is_saved = time is not none and time == team.arrival.time

  <button
    class="plain tile"
    class.saved={@is_saved}
    class.unsaved={time is not none and not @is_saved}
    class.early={time is none and is_early}
    aria-description={if time is none and is_early { "Not started" }}
    aria-label={if time is none { "{team.bib} {team.name} arrived" }}
    disabled={time is not none or not is_open}
    on.click={on.tap()}
  >
    <strong>"{team.bib}"</strong>
    <span>{team.name}</span>
    <small>
      if time is some(at) {
        <Icon name={if @is_saved { icons.check } else { icons.cloud_upload }}/>
        {locale.moment_time(at, :medium)}
      } else if is_early {
        "Not started"
      } else {
        {team.runner}
      }
    </small>
  </button>
}
