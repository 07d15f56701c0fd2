// The book of glazes, and one glaze from it.
import extra/data_table { DataTable }
import ../../src/glazes
import ./drawing { PotDrawing }
import ./layout { Shell }
import ./parts { Notes }
import ./recipe { RecipeCard }

view GlazesScreen() at "/glazes" in Shell {
  live book = await Server.glazes.list()
  live columns = [data_table.column("name", "Glaze"), data_table.column("author", "Added by")]
  live table = data_table.table(@book, glaze => glaze.id, @columns)

  <title>"Glazes"</title>
  <header>
    <hgroup><h1>"Glazes"</h1><p>"The club's recipes. Anyone may use any of them."</p></hgroup>
  </header>
  <DataTable table={@table} label="Glazes" empty="No glazes have been added yet.">
    view cell(glaze, field) {
      match field {
        "name" => <a class="row-link with-picture" href="/glazes/{glaze.id}">
          <span class="picture"><PotDrawing shape={:jar} swatch={glaze.swatch}/></span>
          {glaze.name}
        </a>
        else => "{@table.cell_text(glaze, field)}"
      }
    }
  </DataTable>
}

view GlazeScreen(id: Text) at "/glazes/{id}" in Shell {
  live glaze = await Server.glazes.one(id)
  live details = @glaze.details

  <title>{@details.name}</title>
  <header>
    <span class="picture medium"><PotDrawing shape={:jar} swatch={@details.swatch}/></span>
    <hgroup><h1>{@details.name}</h1><p>"A glaze added by {@glaze.author}"</p></hgroup>
  </header>
  <Notes text={@details.notes}/>
  <RecipeCard recipe={@details.recipe}/>
}
