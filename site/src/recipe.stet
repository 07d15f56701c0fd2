// A glaze's recipe, with what to weigh out for a batch of any size.
import fields
import extra/data_table
import ../../src/rows { Ingredient }

type BatchGrams = Int where 1 <= it <= 100_000
type Tenths = Decimal(1)

data Weighing { id: Int, material: Text, parts: Text, grams: Tenths? }

Weighing is fields.Fields

// The batch is the dry weight of everything, colorants included.
fn weigh_out(recipe: [Ingredient], batch: BatchGrams?) -> List<Weighing> {
  total = recipe.sum(line => line.parts.units)
  recipe.map(line => Weighing {
    id: line.id,
    material: line.material,
    parts: "{F64(line.parts.units) / 100.0}",
    grams: batch.map(
      grams => Tenths.from_ratio(grams * line.parts.units, total, :half_up)
        else panic("every line has some parts")
    ),
  })
}

pub view RecipeCard(recipe: List<Ingredient>) {
  // A plain number would keep its last value, and its weights, while the field had something else.
  var batch: BatchGrams? = 1_000
  live columns = [
    data_table.column("material", "Material", sortable: false, cell_class: "wrap"),
    data_table.column("parts", "Parts", sortable: false, width: 72, numeric: true),
    data_table.column("grams", "Grams", sortable: false, width: 92),
  ]
  live table =
    data_table.table(weigh_out(recipe, @batch), line => "{line.id}", @columns, is_paged: false)

  <div class="card stack recipe">
    <h2>"Recipe"</h2>
    if recipe.is_empty() {
      <p class="muted">"Nobody has written this recipe down yet."</p>
    } else {
      <data_table.Table table={@table} label="Recipe" cards={false}/>
      <label>"Dry batch (grams)" <input inputmode="numeric" value={edit @batch}/></label>
      if @batch is none {
        <small role="status">"Enter a whole number of grams, from 1 to 100,000."</small>
      }
    }
  </div>
}
