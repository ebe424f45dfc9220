// Everyone's practice points.
import extra/data_table { column }
import ../../src/account
import ../../src/scores { Standing }
import ../../src/students
import ./shell { Shell }
import ./student_names { with_addresses }

view StandingsScreen() at "/standings" in Shell {
  live standings = await Server.scores.standings()
  live me = await Server.account.me()

  <title>"Standings"</title>
  <div class="stack reading-column">
    <hgroup>
      <h1>"Standings"</h1>
      <p>"Other students see only what you've earned, and never what you've given up."</p>
    </hgroup>
    if @me.role is :teacher | :admin {
      <TeachersStandings standings={@standings}/>
    } else {
      <StandingsTable standings={@standings}/>
    }
  </div>
}

view TeachersStandings(standings: [Standing]) {
  live namesakes = Server.students.namesakes()

  if @namesakes is some(namesakes) {
    <StandingsTable standings={with_addresses(standings, namesakes)}/>
  }
}

view StandingsTable(standings: List<Standing>) {
  live columns = [
    column("place", "Place", width: 90),
    column("name", "Student"),
    column("solved", "Solved"),
    column("points", "Points"),
  ]
  live table = data_table.table(standings, standing => standing.id, @columns)

  <data_table.Table
    table={@table}
    label="Points earned"
    empty="Nobody has earned any points yet."
    cards={false}
  >
    view cell(standing, field) {
      <span>{@table.cell_text(standing, field)}</span>
      if field == "name" and standing.is_me { " " <span class="badge primary">"You"</span> }
    }
  </data_table.Table>
  <data_table.Footer table={@table}/>
}
