// Who may do what. Queries and mutations get their rows from these functions, and don't test the
// user themselves. An export that's only for directors takes `Staff`, which refuses anyone else.
import server/backend { User }
import ./roles { Role }

pub fn is_director(user: User) -> Bool { user.role >= Role.director.rank() }
