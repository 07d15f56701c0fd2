// Rating a whole firing in one go, as members do around the table once the pots have cooled.
import locale
import ../../src/ratings
import ./layout { Shell }
import ./photo { PictureToJudge }
import ./pot_parts { GlazeNames }
import ./stars { StarPicker }

view FiringsToRate() at "/rate" in Shell {
  live waiting = await Server.ratings.to_do()

  <title>"Rate"</title>
  <hgroup>
    <h1>"Waiting for your stars"</h1>
    <p>"Rate the good pots too. They're what a disappointment gets compared with."</p>
  </hgroup>
  if @waiting.is_empty() { <p class="empty">"There's nothing left for you to rate."</p> }
  <ul class="list editor">
    for firing in @waiting {
      <li>
        <div>{firing.name} <small>{locale.date(firing.date, :full)}</small></div>
        <a class="button" href="/rate/{firing.id}">
          "Rate {firing.pots_left.with_noun("pot", "pots")}"
        </a>
      </li>
    }
  </ul>
}

// A pot stays in its place once it's rated, so that a second tap can't land on the next one.
view RatingSheet(id: Text) at "/rate/{id}" in Shell {
  live sheet = await Server.ratings.sheet(id)
  live done = @sheet.entries.count(entry => entry.mine is not none)

  <title>"Rate {@sheet.firing}"</title>
  <header>
    <hgroup>
      <h1>"Rate {@sheet.firing}"</h1>
      <p>
        "Judge the surface, and not the form. Potters and scores are left off, so they don't sway you."
      </p>
    </hgroup>
    <span class="muted" role="status">"{@done} of {@sheet.entries.size} rated"</span>
    <a class="button" class.primary={@done == @sheet.entries.size} href="/firings/{id}">
      "See the results"
    </a>
  </header>
  if @sheet.entries.is_empty() {
    <p class="empty">"Nobody else has added a pot to this firing."</p>
  }
  <ul class="tiles roomy">
    for entry in @sheet.entries key entry.pot.id {
      <li class="card tile">
        <PictureToJudge pot={entry.pot}/>
        <div class="caption">
          <strong>{entry.pot.name}</strong>
          <small class="muted"><GlazeNames glazes={entry.pot.glazes}/></small>
          <StarPicker pot={entry.pot} saved={entry.mine}/>
        </div>
      </li>
    }
  </ul>
}
