// Who may see and do what. Queries and mutations ask these functions, and don't test the user
// themselves.

import server/backend { Staff }
import ./state { Family, State }

pub fn families(db: State, _teacher: Staff) -> List<(Text, Family)> { db.families.all().to_list() }
