// The first screen: the grid of recent firings, their disappointments, and what's waiting to be
// done.
import icons { Icon }
import ../../src/account
import ../../src/overview
import ../../src/people
import ./grid { ScoreGrid }
import ./layout { Shell }
import ./tiles { PotTiles }

view Overview(page: u16 = 0) at "/" in Shell {
  live recent = await Server.overview.grid(page)
  live me = await Server.account.me()
  live poor = @recent.pots.filter(pot => pot.verdict is some(verdict) and verdict != :fine)
  live mine = @recent.pots.filter(pot => pot.is_mine)

  <header>
    <hgroup>
      <h1>"Was it the glaze, or the firing?"</h1>
      <p>
        if @recent.pots.is_empty() {
          "Once there are some rated pots, this is where you'll find out."
        } else {
          "Each number is a pot's score out of five. Red along a row points to the glaze, and red down a column to the firing."
        }
      </p>
    </hgroup>
    <a class="button primary" href="/pots/new">"Add a pot"</a>
  </header>
  if @me.is_leader { <Newcomers/> }
  if @recent.pots.is_empty() and page == 0 {
    <FirstSteps is_leader={@me.is_leader}/>
  } else {
    <div class="card stack">
      <ScoreGrid grid={@recent} key={page}/>
      <Paging page={page} has_earlier={@recent.has_earlier}/>
    </div>
    <div class="stack shelf disappointments">
      <h2>"Disappointments in these firings"</h2>
      if @poor.is_empty() {
        <p class="empty">"None of these pots has scored under 3.0."</p>
      }
      <PotTiles pots={@poor} first={12}/>
    </div>
  }
  if not @mine.is_empty() {
    <div class="stack shelf mine">
      <h2>"Your pots in these firings"</h2><PotTiles pots={@mine} first={6}/>
    </div>
  }
}

view Paging(page: Int, has_earlier: Bool) {
  if has_earlier or page > 0 {
    <nav class="row" aria-label="More firings">
      if page > 0 { <a href="/?page={page - 1}">"← Later firings"</a> }
      if has_earlier {
        <a class="end" href="/?page={page + 1}">"Earlier firings →"</a>
      }
    </nav>
  }
}

view Newcomers() {
  live everyone = Server.people.list()
  live count = @everyone?.count(it => it.role is :newcomer and not it.is_disabled) else 0

  if @count > 0 {
    <p class="alert primary">
      <a href="/people">"{@count.with_noun("person is", "people are")} waiting to be let in"</a>
    </p>
  }
}

view FirstSteps(is_leader: Bool) {
  <ol class="columns first-steps">
    <li class="card stack">
      <Icon name={icons.flame}/>
      <h2>"1. Record the firing"</h2>
      <p>"The kiln leader notes each load, with its heat, its weather and its reduction."</p>
      if is_leader {
        <a href="/firings/new">"Record a firing"</a>
      } else {
        <a href="/firings">"See the firings"</a>
      }
    </li>
    <li class="card stack">
      <Icon name={icons.paintbrush}/>
      <h2>"2. Add glazes and pots"</h2>
      <p>"Each potter adds their recipes, and then the pots that they pulled from the kiln."</p>
      <a href="/glazes/new">"Add a glaze"</a>
    </li>
    <li class="card stack">
      <Icon name={icons.star}/>
      <h2>"3. Rate each other's"</h2>
      <p>
        "A pot that scores under 3.0 is explained, once there are enough others to compare it with."
      </p>
      <a href="/rate">"Rate pots"</a>
    </li>
  </ol>
}
