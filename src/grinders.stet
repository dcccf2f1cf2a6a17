// The shop's machines.
import server/backend { User }
import ./access
import ./state { GrinderDetails, State }

pub data Grinder { key id: Text, details: GrinderDetails, is_retired: Bool }

export query list(user: User, db: State) -> List<Grinder> {
  access.grinders(db, user)
    .map(((id, saved)) => Grinder { id, details: saved.details, is_retired: saved.is_retired })
}
