// Every pot's score, with a row for each glaze and a column for each firing. A bad recipe then
// shows up as a poor row, and a bad day as a poor column.
import fields
import locale
import extra/data_table
import ../../share/scores { score_text }
import ../../src/overview { Grid, GridFiring }
import ../../src/rows { Swatch }
import ../../src/shelf { PotCard }
import ./drawing { PotDrawing }
import ./pot_parts { ScoreBadge }

data GlazeRow { id: Text, name: Text, swatch: Swatch }

GlazeRow is fields.Fields

fn glazes_of(pots: [PotCard]) -> List<GlazeRow> {
  Map
    .of(
      pots,
      pot => (pot.glaze_id, GlazeRow { id: pot.glaze_id, name: pot.glaze, swatch: pot.swatch }),
    )
    .values()
}

// Whether two pots share their glaze or their firing, but not both.
fn are_compared(a: PotCard, b: PotCard) -> Bool {
  (a.glaze_id == b.glaze_id) != (a.firing_id == b.firing_id)
}

pub view ScoreGrid(grid: Grid) {
  var pointed_at: PotCard? = none
  live columns = [data_table.column("name", "Glaze")]
    + grid.firings.map(firing => data_table.column(firing.id, firing.name, has_data: false))
  live table =
    data_table.table(glazes_of(grid.pots), glaze => glaze.id, @columns, default_sort: "name")

  <data_table.Table
    table={@table}
    label="Scores by glaze and firing"
    cards={false}
    class="score-grid pin-first"
  >
    view header(index, column) {
      if grid.firings.first_where(it => it.id == column.field) is some(firing) {
        <FiringHeading firing={firing}/>
      } else {
        <data_table.Header table={@table} index={index} column={column}/>
      }
    }
    view cell(glaze, field) {
      if field == "name" {
        <a class="with-picture" href="/glazes/{glaze.id}">
          <span class="picture wide-only"><PotDrawing shape={:jar} swatch={glaze.swatch}/></span>
          {glaze.name}
        </a>
      } else {
        <div class="chips">
          for pot in grid.pots if pot.glaze_id == glaze.id and pot.firing_id == field {
            <Chip pot={pot} pointed_at={edit @pointed_at}/>
          }
        </div>
      }
    }
  </data_table.Table>
  if @table.page_count > 1 { <data_table.Footer table={@table}/> }
}

view FiringHeading(firing: GridFiring) {
  <th scope="col">
    <a href="/firings/{firing.id}">{firing.name}</a>
    <small>{locale.date(firing.date)}</small>
  </th>
}

// Pointing at a pot fades all but the pots that it would be compared with.
view Chip(pot: PotCard, edit pointed_at: PotCard?) {
  <a
    href="/pots/{pot.id}"
    aria-label="{pot.name}, {pot.score.map(it => score_text(it)) else "not rated"}"
    data-tip="{pot.name}, by {pot.potter}"
    class.faded={@pointed_at is some(other) and other.id != pot.id and not are_compared(pot, other)}
    on.pointerenter={@pointed_at = pot}
    on.pointerleave={@pointed_at = none}
    on.focus={@pointed_at = pot}
    on.blur={@pointed_at = none}
  >
    if pot.score is none {
      <span class="waiting">"?"</span>
    } else {
      <ScoreBadge score={pot.score}/>
    }
  </a>
}
