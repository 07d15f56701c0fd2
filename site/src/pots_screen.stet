// Every pot that the club has fired.
import fields
import locale
import time
import extra/data_table { DataTable, FilterOption, Query }
import ../../share/scores { Score }
import ../../src/diagnosis { Verdict }
import ../../src/gallery
import ../../src/shelf { PotCard }
import ./layout { Shell }
import ./pot_parts { GlazeNames, glazes_text, PotPicture, ScoreBadge, verdict_label, VerdictBadge }

// The columns' names are in the address. The filter offers each name in `glaze` by itself.
data PotRow {
  card: PotCard,
  name: Text,
  potter: Text,
  glaze: List<Text>,
  combination: Text,
  date: time.Date,
  score: Score?,
  verdict: Verdict?,
}

PotRow is fields.Fields

fn row_of(card: PotCard) -> PotRow {
  PotRow {
    card,
    name: card.name,
    potter: card.potter,
    glaze: card.glazes.map(it => it.name),
    combination: glazes_text(card.glazes),
    date: card.date,
    score: card.score,
    verdict: card.verdict,
  }
}

// The table's search, filters and order are in the address, so they're still there after Back.
view PotsScreen(
  edit search: Text = "",
  edit filter: Text = "",
  edit sort: Text = "",
  edit page: Int = 1,
  edit page_size: Int = 25,
) at "/pots" in Shell {
  live pots = await Server.gallery.all_pots()
  live rows = @pots.map(row_of)

  // The table sorts a list by its first item alone, which would mix Rust + White in among Rust.
  live ordered = if @sort.contains("glaze") { @rows.sorted_by(row => row.glaze) } else { @rows }
  live verdicts = Verdict.all.map(it => FilterOption { value: it.name, label: verdict_label(it) })
  live columns = [
    data_table.column("name", "Pot"),
    data_table.column("potter", "Potter", filter: true),
    data_table.column("glaze", "Glaze", filter: true, cell_class: "wrap", also_shows: [
      "combination",
    ]),
    data_table.column("date", "Firing", also_shows: ["card.firing"]),
    data_table.column("score", "Score", searchable: false),
    data_table.column("verdict", "Verdict", options: @verdicts),
  ]
  live query = Query {
    search: @search,
    filter: @filter,
    sort: @sort,
    page: @page,
    page_size: @page_size,
  }

  live table = data_table.table(
    @ordered,
    row => row.card.id,
    @columns,
    @query,
    on.query: (@search, @filter, @sort, @page, @page_size) = value.parts(),
  )

  <title>"Pots"</title>
  <header>
    <hgroup><h1>"Pots"</h1><p>"Everything that has come out of the kiln."</p></hgroup>
    <a class="button primary" href="/pots/new">"Add a pot"</a>
  </header>
  <DataTable table={@table} label="Pots" empty="No pots have been added yet.">
    view cell(row, field) {
      pot = row.card
      match field {
        "name" => <a class="row-link with-picture" href="/pots/{pot.id}">
          <PotPicture pot={pot}/>{pot.name}
        </a>
        "glaze" => <span><GlazeNames glazes={pot.glazes}/></span>
        "date" => <span>"{pot.firing} " <small class="muted">{locale.date(pot.date)}</small></span>
        "score" => <ScoreBadge score={pot.score}/>
        "verdict" => <VerdictBadge verdict={pot.verdict}/>
        else => "{@table.cell_text(row, field)}"
      }
    }
  </DataTable>
}
