// The teachers' list of families.
import ../../src/families
import ./shell { Shell }

view FamiliesScreen() at "/families" in Shell {
  live listed = await Server.families.list()

  <h1>"Families"</h1>
  if @listed.is_empty() { <p class="empty">"There are no families yet."</p> }
  <ul class="list">
    for family in @listed { <li>{family.details.name}</li> }
  </ul>
}
