// Her standing with each region.
import fields
import extra/data_table { DataTable, column }
import ../learn/card { name_goal, position_goal }
import ../learn/session { Session }

pub data Row {
  index: Int,
  region: Text,
  status: Text,
  name: Int,
  position: Int,
  lean: Text,
  neighbors: Int,
}

pub Row is fields.Fields

fn row_for(session: Session, index: Int) -> Row {
  (region, card) = (session.atlas.name(index), session.card(index))
  has_met = session.progress.has_met(region)
  Row {
    index,
    region,
    status: if card.is_learned() { "Learned" } else if has_met { "Learning" } else { "Not met" },
    name: card.name_score,
    position: card.position_score,
    lean: card.lean()?.name else "–",
    neighbors: session.atlas.neighbors(index).size,
  }
}

pub view RegionTable(session: Session, on.choose: Int) {
  live columns = [
    column("region", "Region"),
    column("status", "Status", filter: true),
    column("name", "Name recalled"),
    column("position", "Position recalled"),
    column("lean", "Leans on"),
    column("neighbors", "Neighbors", numeric: true),
  ]
  live rows = session.atlas.indexes().map(index => row_for(session, index))
  live table = data_table.table(@rows, row => row.region, @columns, default_sort: "region")

  <section class="panel regions">
    <DataTable table={@table} label="Regions">
      view cell(row, field) {
        match field {
          "region" => <button class="link" on.click={on.choose(row.index)}>{row.region}</button>
          "status" => <span class="swatch shade-{row.name + row.position}">{row.status}</span>
          "name" => "{row.name} of {name_goal}"
          "position" => "{row.position} of {position_goal}"
          else => "{@table.cell_text(row, field)}"
        }
      }
    </DataTable>
  </section>
}
