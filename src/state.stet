// What the server saves, and the rules that every change has to follow. Rows are held in memory,
// and each change is synced to a log on disk before the reply is sent.
import server/members
import server/private_rows { Private }
import server/saved_state
import server/store
import ../share/first_wave { first_wave_id }
import ./results_spec
import ./roles { Role }
import ./rows {
  Mark, Point, Race, Slot, Team, TeamQuery, Timing, UserName, WaveDetails, LaterWave, Wave,
  WaveMove, TeamMove,
}
import ./rules

pub data TeamIndexes { bib: store.Index<(Text, Int)> }

// The store refuses to give two teams in one race the same bib.
pub TeamIndexes is store.Indexes<(Text, Text), Team> {
  fn add_keys(edit self, key: (Text, Text), team: Team) {
    @bib.add_unique((key.0, team.details.bib))
  }
}

// These have only the open queries: by race, by the team, point and subject of the time that
// they're about, and by the team whose start they're about.
pub data QueryIndexes {
  open: store.Index<Text>,
  open_about: store.Index<(Text, Text, Text)>,
  open_about_start: store.Index<Text>,
}

pub QueryIndexes is store.Indexes<(Text, Text, Text), Private<TeamQuery>> {
  fn add_keys(edit self, key: (Text, Text, Text), stored: Private<TeamQuery>) {
    saved = stored.read_for_index(@open)
    if saved.answer is not none { return }
    @open.add(key.0)
    match saved.topic {
      :time(it) => @open_about.add((key.1, it.slot.point_id, it.slot.key(key.0).2))
      :start(_) => @open_about_start.add(key.1)
    }
  }
}

pub type State {
  // By user id. Show these to others, and not email addresses.
  pub names: store.Table<Text, UserName> = store.Table(),
  pub races: store.Table<Text, Race> = store.Table(),               // by id
  pub points: store.Table<(Text, Text), Point> = store.Table(),     // by race and id
  pub waves: store.Table<(Text, Text), LaterWave> = store.Table(),  // by race and id
  pub teams: store.Table<(Text, Text), Team, store.InMemory, TeamIndexes> = store.Table(),
  // By the key of a wave or a team, oldest first. These stay when that's removed.
  pub wave_moves: store.Table<(Text, Text), List<WaveMove>> = store.Table(),
  pub team_moves: store.Table<(Text, Text), List<TeamMove>> = store.Table(),
  pub times: store.Table<(Text, Text, Text), Timing> = store.Table(),  // by `Slot.key`
  // By race, team and id. Each is private to its team.
  pub queries: store.Table<(Text, Text, Text), Private<TeamQuery>, store.InMemory, QueryIndexes> =
    store.Table(),
}

pub State is store.Tables

// The ids of a race's points, from the first handoff to the finish.
pub fn State.course(self, race_id: Str) -> List<Text> {
  claim results_spec.is_course(self, race_id, result)

  // Each list has every point once, with its own distance.
  saved = @points.all().under(race_id).to_list()
  prove every (key, it) in saved { key.0 == race_id and @points.row(key) == some(it) }
  prove saved.all_distinct(row => row.0)
  points = saved.map(((key, it)) => (it.details.distance, key.1))
  prove every (distance, id) in points { @points.row((race_id, id))?.details.distance == distance }
  prove points.all_distinct(it => it.1)
  prove every id: Text {
    if @points.row((race_id, id)) is not none {
      any it in points { it.1 == id }
    }
  }

  in_order = points.sorted()
  prove every (distance, id) in in_order {
    @points.row((race_id, id))?.details.distance == distance
  }

  prove in_order.all_distinct(it => it.1)
  prove every id: Text {
    if @points.row((race_id, id)) is not none {
      any it in in_order { it.1 == id }
    }
  }

  in_order.map(((_, id)) => id)
}

// Whether a time has ever been entered in the race, even if it's been taken away since.
pub fn State.has_times(self, race_id: Str) -> Bool { @times.count_under(race_id) > 0 }

pub fn State.has_waves(self, race_id: Str) -> Bool { @waves.count_under(race_id) > 0 }

pub fn State.later_waves(self, race_id: Str) -> List<WaveDetails> {
  claim every it in result {
    any id: Text { @waves.row((race_id, id))?.details == it }
  }

  claim every id: Text {
    if @waves.row((race_id, id)) is some(wave) { result.has(wave.details) }
  }

  saved = @waves.all().under(race_id).to_list()
  prove every (key, wave) in saved { @waves.row((race_id, key.1)) == some(wave) }
  saved.map(((_, wave)) => wave.details)
}

pub fn State.wave(self, race_id: Str, id: Str) -> WaveDetails? {
  if id != first_wave_id { return @waves.get((race_id, id))?.details }
  race = try @races.get(race_id)
  WaveDetails { name: race.first_wave_name, starts: race.details.starts }
}

pub fn State.wave_of(self, race_id: Str, team_id: Str) -> Wave {
  claim results_spec.wave_of(self, race_id, team_id) == some(result)

  // `get` would copy every runner's name.
  id = @teams.read((race_id, team_id), team => copy team.details.wave_id)
    else panic("the team is in the race")
  Wave { id, details: @wave(race_id, id) else panic("each team is in a wave") }
}

pub fn State.mark(self, race_id: Str, slot: Slot) -> Mark? {
  @times.get(slot.key(race_id))?.latest.mark
}

pub fn State.time(self, race_id: Str, slot: Slot) -> Moment? {
  @times.get(slot.key(race_id))?.latest.time()
}

pub const database = saved_state.Database<State>.new()

// Users sign in with an email address that they've shown is theirs. Their session is in a cookie.
pub const store_options: saved_state.Options = saved_state.Options {
  members: members.Options {
    token_transport: :cookie,
    names: :confirmed_emails,
    // So that an admin who leaves can be removed by another.
    top_role: Role.admin.rank(),
  },
}

pub State is saved_state.Stored {
  keeps_members = true
  keeps_jobs = true
  staff_role = Role.director.rank()  // The lowest rank for an export that takes `Staff`.

  // This runs after every change, whichever mutation, job or sign-up made it. If a rule is broken,
  // nothing is saved. A `keeps_rule` is also proved for every mutation, by the line that follows
  // it.
  fn rules(before: State, after: State, edit tx: saved_state.Tx) {
    // A new table won't compile until it's listed here, as a reminder to give it rules.
    State {
      names,
      races: _,
      points: _,
      waves: _,
      teams: _,
      wave_moves: _,
      team_moves: _,
      times: _,
      queries: _,
    } = after

    is_director = tx.role >= Role.director.rank()

    only_own_name = names.all_changes(before.names, (member_id, _, _) => member_id == tx.user_id)
    tx.guard_rule("only a director can set someone else's name", only_own_name or is_director)

    kept_setup = tx.keeps_rule(
      "only a director sets up a race",
      is_director or rules.setup_is_unchanged(before, after),
    )
    proved require kept_setup

    tx.guard_rule("no two waves share a name or a start", rules.waves_differ(before, after))

    kept_teams = tx.keeps_rule(
      "only a director enters teams, and a captain changes only their own runners",
      is_director or rules.only_own_runners_change(before, after, tx.user_id),
    )
    proved require kept_teams

    kept_courses = tx.keeps_rule(
      "a race that has times keeps its course",
      rules.timed_courses_are_kept(before, after),
    )
    proved require kept_courses

    kept_moves = tx.keeps_rule(
      "once a race has a time, every change to its start or a cutoff is logged",
      rules.moves_are_logged(before, after, tx.user_id, tx.now),
    )
    proved require kept_moves

    kept_wave_moves = tx.keeps_rule(
      "once a race has a time, every change to a later wave's start is logged",
      rules.wave_moves_are_logged(before, after, tx.user_id, tx.now),
    )
    proved require kept_wave_moves

    kept_team_moves = tx.keeps_rule(
      "once a race has a time, every change to a team's wave is logged",
      rules.team_moves_are_logged(before, after, tx.user_id, tx.now),
    )
    proved require kept_team_moves

    if not tx.skips_proof {
      proved require rules.no_start_changes_unlogged(before, after, tx.user_id, tx.now)
    }

    kept_points = tx.keeps_rule(
      "a marshal records times only at their own point",
      rules.marshals_keep_to_their_points(before, after, tx.user_id),
    )
    proved require kept_points

    kept_correctors = tx.keeps_rule(
      "only a director corrects or confirms a time",
      is_director or rules.nothing_is_corrected(before, after),
    )
    proved require kept_correctors

    kept_corrections = tx.keeps_rule(
      "a marshal can't overwrite a time that a director has corrected or confirmed",
      rules.corrections_stand(before, after),
    )
    proved require kept_corrections

    kept_confirmations = tx.keeps_rule(
      "a time is confirmed as it is",
      rules.confirmations_change_nothing(before, after),
    )
    proved require kept_confirmations

    kept_cutoffs = tx.keeps_rule(
      "a marshal can't send runners off, or say that nobody was, before the cutoff",
      rules.send_offs_wait_for_cutoffs(before, after, tx.now),
    )
    proved require kept_cutoffs

    kept_arrivals = tx.keeps_rule("an arrival is a time", rules.arrivals_are_times(before, after))
    proved require kept_arrivals

    kept_past = tx.keeps_rule(
      "no time is recorded before it has happened",
      rules.times_have_happened(before, after, tx.now),
    )
    proved require kept_past

    kept_authors = tx.keeps_rule(
      "every change to a time says who made it, and when",
      rules.entries_are_signed(before, after, tx.user_id, tx.now),
    )
    proved require kept_authors

    kept_history =
      tx.keeps_rule("every change to a time is kept", rules.history_is_kept(before, after))
    proved require kept_history

    kept_queries = tx.keeps_rule(
      "only a team's captain raises or withdraws its query, and only a director answers it",
      rules.queries_are_in_the_right_hands(before, after, tx.user_id, is_director),
    )
    proved require kept_queries

    kept_askers = tx.keeps_rule(
      "a query says who raised it, when and against what time or wave, and who answered it",
      rules.queries_are_signed(before, after, tx.user_id, tx.now),
    )
    proved require kept_askers

    kept_answers =
      tx.keeps_rule("an answered query never changes", rules.answers_stand(before, after))
    proved require kept_answers

    kept_verdicts = tx.keeps_rule(
      "a query is answered as corrected only with that time on record as a director's",
      rules.corrected_answers_are_on_record(before, after),
    )
    proved require kept_verdicts

    kept_rulings = tx.keeps_rule(
      "any answer to a query about a time leaves its time on record as a director's",
      rules.answered_times_are_directors(before, after),
    )
    proved require kept_rulings

    kept_starts = tx.keeps_rule(
      "the answer to a query about a start moves the team to the wave that it names, or leaves it",
      rules.answered_starts_are_on_record(before, after),
    )
    proved require kept_starts

    kept_finality = tx.keeps_rule(
      "while results are final, nothing in the race changes",
      rules.final_races_are_unchanged(before, after),
    )
    proved require kept_finality

    kept_readiness = tx.keeps_rule(
      "results aren't made final while a query is open",
      rules.final_races_have_no_open_queries(before, after),
    )
    proved require kept_readiness

    kept_scoring = tx.keeps_rule(
      "a race that's made final goes on needing its send-offs",
      rules.sign_offs_need_send_offs(before, after),
    )
    proved require kept_scoring
  }

  // These are also tested on all the saved rows when a new release starts.
  fn invariants(before: State, after: State, edit checks: saved_state.Checks) {
    kept_references = checks.keeps_rule(
      "a new row's race, point and team exist",
      rules.new_rows_belong(before, after),
    )
    proved require kept_references

    kept_parents = checks.keeps_rule(
      "nothing is removed from under a row",
      rules.no_rows_are_orphaned(before, after),
    )
    proved require kept_parents

    kept_start = checks.keeps_rule(
      "a time is after its race's start",
      rules.times_follow_the_start(before, after),
    )
    proved require kept_start

    kept_entries =
      checks.keeps_rule("each team's wave exists", rules.teams_have_waves(before, after))
    proved require kept_entries

    kept_waves = checks.keeps_rule(
      "every other wave starts after the first",
      rules.waves_follow_the_first(before, after),
    )
    proved require kept_waves

    kept_cutoffs = checks.keeps_rule(
      "every wave starts before every cutoff",
      rules.waves_precede_cutoffs(before, after),
    )
    proved require kept_cutoffs

    kept_send_offs = checks.keeps_rule(
      "every wave starts before every recorded send-off",
      rules.waves_precede_send_offs(before, after),
    )
    proved require kept_send_offs

    kept_filing = checks.keeps_rule(
      "a query is filed under its own team, and is about that team's arrival, its start or a send-off",
      rules.queries_are_their_teams_own(before, after),
    )
    proved require kept_filing
  }
}
