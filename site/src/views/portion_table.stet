// Every portion's size, beside the picture.
import fields
import extra/data_table { Query, column }
import ../rules/design { Design }
import ../rules/order { max_count }
import ../rules/plan { Plan }
import ../studio
import ../wording { signed_percent }
import ./cuts { Legend }
import ./diagram { Diagram }
import ./verdict { Verdict }

pub data Row { number: Int, size: Text, area: Int, off: Int, is_marked: Bool, carries: Text }
pub Row is fields.Fields

fn rows_of(plan: Plan, design: Design) -> List<Row> {
  var carried = List.filled(plan.portions.size, List<Text>())
  for solid in plan.job.solids {
    if plan.portion_under(solid) is some(index) { carried[index].push(design.name_of(solid.id)) }
  }

  List.filled_by(plan.portions.size, i => Row {
    number: i + 1,
    size: plan.portions[i].helping.label,
    area: plan.portions[i].area,
    off: plan.portions[i].percent_off,
    is_marked: plan.portions[i].is_marked,
    carries: carried[i].join(", "),
  })
}

pub view PortionsScreen() {
  <div class="portions-screen">
    <div class="stack">
      <Verdict/>
      if studio.outcome is :planned(plan) {
        <div class="paper"><Diagram design={studio.design} plan={plan} unit={studio.unit}/></div>
        <Legend plan={plan}/>
      }
    </div>
    if studio.outcome is :planned(plan) { <PortionTable plan={plan}/> }
  </div>
}

view PortionTable(plan: Plan) {
  // The largest order fits on one page.
  var query = Query { page_size: 2 * max_count }

  live columns = [
    column("number", "Portion"),
    column("size", "Size"),
    column("area", "Area", numeric: true),
    column("off", "Off by", numeric: true),
    column("carries", "Carries"),
  ]
  live rows = rows_of(plan, studio.design)
  live table =
    data_table.table(@rows, row => "{row.number}", @columns, @query, on.query: @query = value)

  <div>
    <data_table.Table table={@table} label="Portions">
      view cell(row, field) {
        match field {
          "area" => "{studio.unit.area(F64(row.area))}"
          "off" if row.is_marked => <span class="badge warning">
            "Marked {signed_percent(row.off)}"
          </span>
          "off" => "{signed_percent(row.off)}"
          else => "{@table.cell_text(row, field)}"
        }
      }
    </data_table.Table>
  </div>
}
