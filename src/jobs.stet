// What the person who is signed in has to do in a race, for its tabs and its card.
import server/backend { User }
import ./access
import ./course
import ./state { State }

pub data Link { key id: Text, name: Text }

// `open_queries` counts only those that this person may read.
pub data Jobs {
  is_director: Bool = false,
  points: List<Link> = [],
  teams: List<Link> = [],
  open_queries: Int = 0,
}

export query in_race(user: User?, db: State, race_id: Text) -> Jobs by anyone {
  jobs_in(db, user, race_id)
}

pub fn jobs_in(db: State, user: User?, race_id: Str) -> Jobs {
  caller = user.map(access.reader) else return Jobs {}
  var jobs = Jobs { is_director: caller.is_director }
  for point in course.points_of(db, race_id) {
    if caller.marshals(access.point(db, race_id, point.id)) {
      jobs.points.push(Link { id: point.id, name: point.details.name })
    }
  }

  for (id, team) in access.teams(db, race_id) {
    if caller.captains(team) { jobs.teams.push(Link { id, name: team.details.name }) }
  }

  open = db.queries.all_with_key(it => it.open, race_id).values()
  jobs.open_queries = open.count(row => access.read_query(db, caller, race_id, row) is not none)
  jobs
}
