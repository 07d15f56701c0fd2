// Every pot's score, with a row for each combination of glazes and a column for each firing. A bad
// recipe then shows up as a poor row, and a bad day as a poor column.
import fields
import locale
import extra/data_table
import ../../share/groups { GroupKind, Making }
import ../../share/scores { score_text }
import ../../src/overview { Grid, GridFiring }
import ../../src/shelf { PotCard, WornGlaze }
import ./drawing { PotDrawing }
import ./pot_parts { GlazeNames, glazes_text, ScoreBadge }

data GlazeRow { id: Text, name: Text, glazes: List<WornGlaze> }

GlazeRow is fields.Fields

// A card's glazes are in order, so pots that wear the same ones get the same row.
fn row_id(pot: PotCard) -> Text { pot.glazes.map(it => it.id).join(" ") }

fn row_of(pot: PotCard) -> GlazeRow {
  GlazeRow { id: row_id(pot), name: glazes_text(pot.glazes), glazes: pot.glazes }
}

fn glazes_of(pots: [PotCard]) -> List<GlazeRow> {
  Map.of(pots, pot => (row_id(pot), row_of(pot))).values()
}

fn making_of(pot: PotCard) -> Making {
  Making { firing_id: pot.firing_id, glaze_ids: pot.glazes.map(it => it.id) }
}

// Whether `other` belongs in any of `pot`'s groups.
fn is_compared_with(pot: Making, other: Making) -> Bool {
  GroupKind.firing.takes(pot, other)
    or GroupKind.together.takes(pot, other)
    or pot.glaze_ids.any(id => GroupKind.alone(id).takes(pot, other))
}

pub view ScoreGrid(grid: Grid) {
  var pointed_at: PotCard? = none
  live columns = [data_table.column("name", "Glaze")]
    + grid.firings.map(firing => data_table.column(firing.id, firing.name, has_data: false))
  live table =
    data_table.table(glazes_of(grid.pots), glaze => glaze.id, @columns, default_sort: "name")

  <data_table.Table
    table={@table}
    label="Scores by glaze and firing"
    cards={false}
    class="score-grid pin-first"
  >
    view header(index, column) {
      if grid.firings.first_where(it => it.id == column.field) is some(firing) {
        <FiringHeading firing={firing}/>
      } else {
        <data_table.Header table={@table} index={index} column={column}/>
      }
    }
    view cell(glaze, field) {
      if field == "name" {
        <span class="with-picture">
          <span class="picture wide-only">
            <PotDrawing shape={:jar} swatches={glaze.glazes.map(it => it.swatch)}/>
          </span>
          <span><GlazeNames glazes={glaze.glazes} are_links={true}/></span>
        </span>
      } else {
        <div class="chips">
          for pot in grid.pots if pot.firing_id == field and row_id(pot) == glaze.id {
            <Chip pot={pot} pointed_at={edit @pointed_at}/>
          }
        </div>
      }
    }
  </data_table.Table>
  if @table.page_count > 1 { <data_table.Footer table={@table}/> }
}

view FiringHeading(firing: GridFiring) {
  <th scope="col">
    <a href="/firings/{firing.id}">{firing.name}</a>
    <small>{locale.date(firing.date)}</small>
  </th>
}

// Pointing at a pot fades all but the pots that it would be compared with.
view Chip(pot: PotCard, edit pointed_at: PotCard?) {
  <a
    href="/pots/{pot.id}"
    aria-label="{pot.name}, {pot.score.map(it => score_text(it)) else "not rated"}"
    data-tip="{pot.name}, by {pot.potter}"
    class.faded={
      @pointed_at is some(other)
        and other.id != pot.id
        and not is_compared_with(making_of(other), making_of(pot))
    }
    on.pointerenter={@pointed_at = pot}
    on.pointerleave={@pointed_at = none}
    on.focus={@pointed_at = pot}
    on.blur={@pointed_at = none}
  >
    if pot.score is none {
      <span class="waiting">"?"</span>
    } else {
      <ScoreBadge score={pot.score}/>
    }
  </a>
}
