// The whole account: every code from 00000 to 99999 is on exactly one row.
import fields
import extra/data_table
import ../rules/codes { Code }
import ../rules/flow { Flow }
import ../rules/notation
import ../rules/overview
import ../rules/verdicts { Verdict, verdict_of }
import ../rules/wording
import ../state/desk
import ../state/following
import ./summary { VerdictIcon }

data Line { first: Code, range: Text, verdict: Verdict, path: Text, count: Int, parcels: Int }
Line is fields.Fields

fn lines(flow: Flow) -> List<Line> {
  overview.runs(flow).map(run => Line {
    first: run.range.first,
    range: notation.range_text(run.range),
    verdict: verdict_of(run.route.outcome),
    path: wording.path(flow.scheme, run.route),
    count: run.range.code_count(),
    parcels: run.parcels,
  })
}

pub view Ledger() {
  live columns = [
    data_table.column("first", "Range", width: 110),
    data_table.column("verdict", "Outcome"),
    data_table.column("path", "Route"),
    data_table.column("count", "Codes", numeric: true),
    data_table.column("parcels", "Parcels", numeric: true),
  ]
  live table =
    data_table.table(lines(desk.flow), line => "{line.first}", @columns, default_sort: "first")

  <data_table.Table table={@table} label="What becomes of every code">
    view cell(line, field) {
      match field {
        "first" => <button class="link codes" on.click={following.follow(line.first)}>
          {line.range}
        </button>
        "verdict" => <span data-tone={line.verdict.name}>
          <VerdictIcon verdict={line.verdict}/>" {line.verdict.label}"
        </span>
        "path" => "{line.path}"
        "count" => "{line.count.with_commas()}"
        else => "{line.parcels.with_commas()}"
      }
    }
  </data_table.Table>
  if @table.page_count > 1 { <data_table.Footer table={@table}/> }
}
