// A table of students' work, for a problem's screen or a student's.
import locale
import extra/data_table { column }
import ../../src/records { Work }

pub type Rows = students | problems

pub view WorkTable(work: List<Work>, rows: Rows, empty: Str) {
  live columns = [
    if rows is :students { column("student", "Student") } else { column("problem", "Problem") },
    column("result", "Result"),
    column("miss_count", "Misses"),
    column("latest_misses", "Latest misses", sortable: false, cell_class: "wrap"),
    column("opened_at", "Solution opened"),
  ]
  live table = data_table.table(work, it => "{it.problem_id} {it.student_id}", @columns)

  <data_table.Table table={@table} label="Work so far" empty={empty}>
    view cell(it, field) {
      match field {
        "student" => <a class="row-link" href="/students/{it.student_id}">{it.student}</a>
        "problem" => <a class="row-link" href="/problems/{it.problem_id}">{it.problem}</a>
        "latest_misses" => <div>
          {it.latest_misses}
          if not it.tries_before_change.is_empty() {
            <div class="muted">"From before the answer changed: {it.tries_before_change}"</div>
          }
        </div>
        "opened_at" => if it.opened_at is some(at) {
          "{locale.moment_date(at)}"
        } else {
          <span class="muted">"No"</span>
        }
        else => "{@table.cell_text(it, field)}"
      }
    }
  </data_table.Table>
  if work.size > 10 { <data_table.Footer table={@table}/> }
}
