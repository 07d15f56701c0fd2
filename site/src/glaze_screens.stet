// The book of glazes, and one glaze from it.
import router
import extra/data_table { DataTable }
import ../../src/glazes
import ../../src/shelf { PotCard }
import ./drawing { PotDrawing }
import ./kept_recipe { VariationOffer }
import ./layout { Shell }
import ./parts { Notes, RemoveButton }
import ./pot_parts { ScoreBadge }
import ./recipe { RecipeCard }
import ./tiles { Average, PotTiles }

view GlazesScreen() at "/glazes" in Shell {
  live book = await Server.glazes.list()
  live columns = [
    data_table.column("name", "Glaze"),
    data_table.column("author", "Added by"),
    data_table.column("pot_count", "Pots"),
    data_table.column("score", "Average alone", searchable: false),
  ]
  live table = data_table.table(@book, glaze => glaze.id, @columns)

  <title>"Glazes"</title>
  <header>
    <hgroup>
      <h1>"Glazes"</h1>
      <p>
        "The club's recipes. Anyone may use any of them. An average has only the pots that wear a glaze alone."
      </p>
    </hgroup>
    <a class="button primary" href="/glazes/new">"Add a glaze"</a>
  </header>
  <DataTable table={@table} label="Glazes" empty="No glazes have been added yet.">
    view cell(glaze, field) {
      match field {
        "name" => <a class="row-link with-picture" href="/glazes/{glaze.id}">
          <span class="picture"><PotDrawing shape={:jar} swatches={[glaze.swatch]}/></span>
          {glaze.name}
        </a>
        "score" => <ScoreBadge score={glaze.score}/>
        else => "{@table.cell_text(glaze, field)}"
      }
    }
  </DataTable>
}

view GlazeScreen(id: Text) at "/glazes/{id}" in Shell {
  live glaze = await Server.glazes.one(id)
  live details = @glaze.details

  <title>{@details.name}</title>
  <header>
    <span class="picture medium wide-only">
      <PotDrawing shape={:jar} swatches={[@details.swatch]}/>
    </span>
    <hgroup><h1>{@details.name}</h1><p>"A glaze added by {@glaze.author}"</p></hgroup>
    if @glaze.may_edit {
      <a class="button ghost" href="/glazes/{id}/edit">"Edit"</a>
      if @glaze.pots.is_empty() {
        <RemoveButton
          name={@details.name}
          shown={@details}
          on.remove={
            await Server.glazes.remove(id, value)
            router.replace("/glazes")
          }
        />
      }
    }
    <a class="button" href="/glazes/{id}/vary">"Make a variation"</a>
  </header>
  <VariationOffer glaze_id={id}/>
  <Notes text={@details.notes}/>
  <div class="glaze-body">
    <RecipeCard recipe={@details.recipe}/>
    <GlazePots pots={@glaze.pots}/>
  </div>
}

// A pot of several glazes says little about any one of them, so it's left out of the average.
view GlazePots(pots: List<PotCard>) {
  live alone = pots.filter(pot => pot.glazes.size == 1)
  live combined = pots.filter(pot => pot.glazes.size > 1)

  <div class="stack shelf">
    <h2>{pots.size.with_noun("pot", "pots")}</h2>
    if pots.is_empty() {
      <p class="empty">"No pot wears this glaze yet."</p>
    } else {
      <div class="stack alone">
        <div class="row">
          <h3>"{@alone.size} with this glaze alone"</h3>
          <Average label="Average alone" pots={@alone}/>
        </div>
        <PotTiles pots={@alone} shared={:glaze}/>
      </div>
    }
    if not @combined.is_empty() {
      <div class="stack combined">
        <div class="row">
          <h3>"{@combined.size} with other glazes"</h3>
          <span class="muted end">"Left out of the average"</span>
        </div>
        <PotTiles pots={@combined}/>
      </div>
    }
  </div>
}
