// Who may do what. The whole shop shares one log, so anyone who is signed in may read any row.
import server/backend { User }
import ./state { Grinder, State }

pub fn grinders(db: State, _user: User) -> List<(Text, Grinder)> { db.grinders.all().to_list() }
