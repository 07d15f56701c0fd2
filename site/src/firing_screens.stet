// The kiln log, and one firing from it.
import locale
import router
import extra/data_table { DataTable }
import ../../src/account
import ../../src/firings
import ./layout { Shell }
import ./parts { Fact, Notes, RemoveButton }
import ./pot_parts { ScoreBadge }
import ./tiles { Average, PotTiles }

view FiringsScreen() at "/firings" in Shell {
  live log = await Server.firings.list()
  live me = await Server.account.me()
  live columns = [
    data_table.column("name", "Firing"),
    data_table.column("date", "Date"),
    data_table.column("leader", "Kiln leader"),
    data_table.column("weather", "Weather", cell_class: "wrap"),
    data_table.column("pot_count", "Pots"),
    data_table.column("score", "Average", searchable: false),
  ]
  live table = data_table.table(@log, firing => firing.id, @columns)

  <title>"Firings"</title>
  <header>
    <hgroup>
      <h1>"Firings"</h1><p>"The kiln log, with each load that the club has fired."</p>
    </hgroup>
    if @me.is_leader {
      <a class="button primary" href="/firings/new">"Record a firing"</a>
    }
  </header>
  <DataTable table={@table} label="Firings" empty="No firings have been recorded yet.">
    view cell(firing, field) {
      match field {
        "name" => <a class="row-link" href="/firings/{firing.id}">{firing.name}</a>
        "date" => "{locale.date(firing.date)}"
        "score" => <ScoreBadge score={firing.score}/>
        else => "{@table.cell_text(firing, field)}"
      }
    }
  </DataTable>
}

view FiringScreen(id: Text) at "/firings/{id}" in Shell {
  live firing = await Server.firings.one(id)
  live me = await Server.account.me()
  live details = @firing.details

  <title>{@details.name}</title>
  <header>
    <hgroup><h1>{@details.name}</h1><p>"Fired on {locale.date(@details.date, :full)}"</p></hgroup>
    if @me.is_leader {
      <a class="button ghost" href="/firings/{id}/edit">"Edit"</a>
      if @firing.pots.is_empty() {
        <RemoveButton
          name={@details.name}
          shown={@details}
          on.remove={
            await Server.firings.remove(id, value)
            router.replace("/firings")
          }
        />
      }
    }
    if @firing.pots.any(pot => not pot.is_mine) {
      <a class="button" href="/rate/{id}">"Rate these pots"</a>
    }
    <a class="button primary" href="/pots/new?firing={id}">"Add a pot"</a>
  </header>
  <dl class="facts">
    <Fact label="Kiln leader" value={@firing.leader}/>
    if @details.peak is some(peak) { <Fact label="Peak" value="{peak} °C"/> }
    <Fact label="Weather" value={@details.weather}/>
    <Fact label="Reduction" value={@details.reduction}/>
  </dl>
  <Notes text={@details.notes}/>
  <div class="stack shelf">
    <div class="row">
      <h2>{@firing.pots.size.with_noun("pot", "pots")}</h2>
      <Average label="Average" pots={@firing.pots}/>
    </div>
    if @firing.pots.is_empty() {
      <p class="empty">"Nobody has added a pot from this firing yet."</p>
    }
    <PotTiles pots={@firing.pots} shared={:firing}/>
  </div>
}
