// What the server saves, and the rules that every change has to follow. Rows are held in memory,
// and each change is synced to a log on disk before the reply is sent.
import server/members
import server/saved_state
import server/store
import ./roles { Role }
import ./rows { Point, Race, Team, UserName }

pub data TeamIndexes { bib: store.Index<(Text, Int)> }

// The store refuses to give two teams in one race the same bib.
pub TeamIndexes is store.Indexes<(Text, Text), Team> {
  fn add_keys(edit self, key: (Text, Text), team: Team) {
    @bib.add_unique((key.0, team.details.bib))
  }
}

pub type State {
  // By user id. Show these to others, and not email addresses.
  pub names: store.Table<Text, UserName> = store.Table(),
  pub races: store.Table<Text, Race> = store.Table(),            // by id
  pub points: store.Table<(Text, Text), Point> = store.Table(),  // by race and id
  pub teams: store.Table<(Text, Text), Team, store.InMemory, TeamIndexes> = store.Table(),
}

pub State is store.Tables

// The ids of a race's points, from the first handoff to the finish.
pub fn State.course(self, race_id: Str) -> List<Text> {
  points = @points.all().under(race_id).map(row => (row.value().details.distance, row.key().1))
  points.sorted().map(((_, id)) => id)
}

pub const database = saved_state.Database<State>.new()

// Users sign in with an email address that they've shown is theirs. Their session is in a cookie.
pub const store_options: saved_state.Options = saved_state.Options {
  members: members.Options {
    token_transport: :cookie,
    names: :confirmed_emails,
    // So that an admin who leaves can be removed by another.
    top_role: Role.admin.rank(),
  },
}

pub State is saved_state.Stored {
  keeps_members = true
  keeps_jobs = true
  staff_role = Role.director.rank()  // The lowest rank for an export that takes `Staff`.

  // This runs after every change, whichever mutation, job or sign-up made it. If a rule is broken,
  // nothing is saved. state.tests breaks each of them on purpose.
  fn rules(before: State, after: State, edit tx: saved_state.Tx) {
    State { names, races, points, teams } = after
    is_director = tx.role >= Role.director.rank()

    only_own_name = names.all_changes(before.names, (member_id, _, _) => member_id == tx.user_id)
    tx.guard_rule("only a director can set someone else's name", only_own_name or is_director)

    same_races = races.all_changes(before.races, (_, _, _) => false)
      and points.all_changes(before.points, (_, _, _) => false)
    kept_races = tx.keeps_rule("only a director sets up a race", is_director or same_races)
    proved require kept_races

    only_own_runners = teams.all_changes(before.teams, (_, old_team, new_team) => {
      old_team?.details == new_team?.details and old_team?.details.captain_id == tx.user_id
    })

    kept_teams = tx.keeps_rule(
      "only a director enters teams, and a captain changes only their own runners",
      is_director or only_own_runners,
    )
    proved require kept_teams
  }
}
