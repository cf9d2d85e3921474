import fields
import extra/data_table
import ../rules/plan { Plan }
import ../rules/weights { Weight }
import ../swatch { Swatch }
import ../words

// `yarn` is none in the last line, which has the totals.
data Line { yarn: Int?, name: Text, count: Text, ends: Text, warp: Text, weft: Text, total: Text }
Line is fields.Fields

// The ends and the weight of each yarn that the cloth uses.
pub view YarnTable(plan: Plan) {
  // The table can't be sorted, since its totals have to stay at the foot.
  live columns = [
    data_table.column("name", "Yarn", sortable: false),
    figures("count", "Count"),
    figures("ends", "Ends"),
    figures("warp", "Warp"),
    figures("weft", "Weft"),
    figures("total", "Total"),
  ]
  live table = data_table.table(lines(plan), line => "{line.yarn else -1}", @columns)

  <data_table.Table table={@table} label="Yarn by color" class="yarn-table in-pane">
    view cell(line, field) {
      if field == "name"
          and line.yarn is some(position)
          and plan.order.colors.yarns.get(position) is some(yarn) {
        <Swatch color={yarn.color}/>
      }
      {@table.cell_text(line, field)}
    }
  </data_table.Table>
}

fn figures(field: Str, label: Str) -> data_table.Column {
  data_table.column(field, label, sortable: false, numeric: true)
}

fn lines(plan: Plan) -> List<Line> {
  colors = plan.order.colors
  weights = plan.weights()
  var found = List<Line>()
  for yarn, weight in weights {
    if weight.grams() == 0 { continue }
    count = words.unbroken("Nm {words.short(colors.yarns[yarn].count)}")
    found.push(line(yarn, words.yarn_name(colors, yarn), count, plan.warp.by_yarn[yarn], weight))
  }

  all = Weight { warp_grams: plan.warp_grams(), weft_grams: weights.sum(it => it.weft_grams) }
  found + [line(none, "All yarns", "", plan.warp.by_yarn.sum(), all)]
}

fn line(yarn: Int?, name: Str, count: Str, ends: Int, weight: Weight) -> Line {
  Line {
    yarn,
    name,
    count,
    ends: words.grouped(ends),
    warp: kg_or_dash(weight.warp_grams),
    weft: kg_or_dash(weight.weft_grams),
    total: words.kg(weight.grams()),
  }
}

fn kg_or_dash(grams: Int) -> Text {
  if grams == 0 { "–" } else { words.kg(grams) }
}
