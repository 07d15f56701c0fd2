// Every pot that the club has fired.
import locale
import extra/data_table { DataTable, FilterOption, Query }
import ../../src/diagnosis { Verdict }
import ../../src/gallery
import ./layout { Shell }
import ./pot_parts { PotPicture, ScoreBadge, verdict_label, VerdictBadge }

// The table's search, filters and order are in the address, so they're still there after Back.
view PotsScreen(
  edit search: Text = "",
  edit filter: Text = "",
  edit sort: Text = "",
  edit page: Int = 1,
  edit page_size: Int = 25,
) at "/pots" in Shell {
  live pots = await Server.gallery.all_pots()
  live verdicts = Verdict.all.map(it => FilterOption { value: it.name, label: verdict_label(it) })
  live columns = [
    data_table.column("name", "Pot"),
    data_table.column("potter", "Potter", filter: true),
    data_table.column("glaze", "Glaze", filter: true),
    data_table.column("date", "Firing", also_shows: ["firing"]),
    data_table.column("score", "Score", searchable: false),
    data_table.column("verdict", "Verdict", options: @verdicts),
  ]
  live query = Query {
    search: @search,
    filter: @filter,
    sort: @sort,
    page: @page,
    page_size: @page_size,
  }

  live table = data_table.table(
    @pots,
    pot => pot.id,
    @columns,
    @query,
    on.query: (@search, @filter, @sort, @page, @page_size) = value.parts(),
  )

  <title>"Pots"</title>
  <header>
    <hgroup><h1>"Pots"</h1><p>"Everything that has come out of the kiln."</p></hgroup>
    <a class="button primary" href="/pots/new">"Add a pot"</a>
  </header>
  <DataTable table={@table} label="Pots" empty="No pots have been added yet.">
    view cell(pot, field) {
      match field {
        "name" => <a class="row-link with-picture" href="/pots/{pot.id}">
          <PotPicture pot={pot}/>{pot.name}
        </a>
        "date" => <span>"{pot.firing} " <small class="muted">{locale.date(pot.date)}</small></span>
        "score" => <ScoreBadge score={pot.score}/>
        "verdict" => <VerdictBadge verdict={pot.verdict}/>
        else => "{@table.cell_text(pot, field)}"
      }
    }
  </DataTable>
}
