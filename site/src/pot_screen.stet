// One pot: what it is, what members think of it, and why it disappointed if it did.
import locale
import ../../src/gallery
import ./layout { Shell }
import ./parts { Fact, Notes }
import ./pot_parts { PotPicture }

view PotScreen(id: Text) at "/pots/{id}" in Shell {
  live found = await Server.gallery.one_pot(id)
  live pot = @found.card

  <title>{@pot.name}</title>
  <header>
    <hgroup><h1>{@pot.name}</h1><p>"Made by {@pot.potter}"</p></hgroup>
  </header>
  <div class="pot-summary">
    <PotPicture pot={@pot}/>
    <div class="stack">
      <dl class="facts">
        <div><dt>"Glaze"</dt><dd><a href="/glazes/{@pot.glaze_id}">{@pot.glaze}</a></dd></div>
        <div><dt>"Firing"</dt><dd><a href="/firings/{@pot.firing_id}">{@pot.firing}</a></dd></div>
        <Fact label="Fired on" value={locale.date(@pot.date)}/>
        <Fact label="Clay" value={@found.details.clay}/>
      </dl>
      <Notes text={@found.details.notes}/>
    </div>
  </div>
}
