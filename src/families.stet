// The families that teachers group problems into.
import server/backend { Staff }
import ./access
import ./state { State }

pub data ListedFamily { key id: Text, name: Text, topic: Text }

export query list(teacher: Staff, db: State) -> List<ListedFamily> {
  access.families(db, teacher)
    .map(((id, family)) => ListedFamily { id, name: family.name, topic: family.topic })
}
