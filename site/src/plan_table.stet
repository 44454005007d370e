// A table of the plans that count, in which each row links to its week.
import fields
import locale
import time { Date }
import extra/data_table
import ../../share/dates { weekday_name }
import ../../share/hours { clock }
import ../../src/suggestion { Plan }
import ./labels { Signed }

pub data PlanRow { employee_id: Text, name: Text, date: Date, length: Int, change: Int }

pub PlanRow is fields.Fields

pub fn PlanRow.new(employee_id: Text, plan: Plan, name: Text = "") -> PlanRow {
  PlanRow { employee_id, name, date: plan.date, length: plan.length, change: plan.change }
}

fn plan_columns(with_names: Bool) -> List<data_table.Column> {
  var columns: List<data_table.Column> = [
    data_table.column("date", "Day"),
    data_table.column("length", "Length"),
    data_table.column("change", "Comes to"),
  ]

  if with_names { columns.insert(0, data_table.column("name", "Name")) }
  columns
}

pub view PlanTable(rows: List<PlanRow>, label: Str, with_names: Bool = false) {
  live columns = plan_columns(with_names)
  live table = data_table.table(rows, row => "{row.employee_id} {row.date}", @columns)

  <data_table.Table table={@table} label={label} cards={with_names}>
    view cell(row, field) {
      match field {
        "name" => "{row.name}"
        "date" => <a class="row-link" href="/weeks/{row.employee_id}/{row.date.monday()}">
          "{weekday_name(row.date).first_bytes(3)}, {locale.date(row.date)}"
        </a>
        "length" => "{clock(row.length)}"
        else => <Signed minutes={row.change}/>
      }
    }
  </data_table.Table>
  if @table.page_count > 1 { <data_table.Footer table={@table}/> }
}
