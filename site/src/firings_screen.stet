// The kiln log.
import extra/data_table { DataTable }
import ../../src/firings
import ./layout { Layout }

view FiringsScreen() at "/" in Layout {
  live log = await Server.firings.list()
  live columns = [
    data_table.column("name", "Firing"),
    data_table.column("date", "Date"),
    data_table.column("leader", "Kiln leader"),
    data_table.column("weather", "Weather"),
  ]
  live table = data_table.table(@log, firing => firing.id, @columns)

  <title>"Firings"</title>
  <header>
    <h1>"Firings"</h1>
    <button on.click={Server.sign_out("/")}>"Sign out"</button>
  </header>
  <DataTable table={@table} label="Firings" empty="No firings have been recorded yet."/>
}
