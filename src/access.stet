// Who may see and do what. Queries and mutations get their rows from these functions, and don't
// test the caller themselves.
import server/backend { User }
import ./rows { Firing }
import ./state { State }

pub fn firings(db: State, _user: User) -> Map<Text, Firing> { db.firings.all().to_map() }
