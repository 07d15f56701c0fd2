// One pot: what it is, what members think of it, and why it disappointed if it did.
import locale
import router
import ../../src/gallery
import ../../src/pots
import ../../src/ratings
import ./explanation { Explanation }
import ./layout { Shell }
import ./parts { Fact, Notes, RemoveButton }
import ./photo { PhotoButtons, PictureToJudge }
import ./pot_parts { GlazeNames, VerdictBadge }
import ./stars { RatingsCard }

view PotScreen(id: Text) at "/pots/{id}" in Shell {
  live found = await Server.gallery.one_pot(id)
  live opinions = await Server.ratings.of_pot(id)
  live pot = @found.card

  <title>{@pot.name}</title>
  <header>
    <hgroup>
      <h1>{@pot.name}</h1>
      <p class="row">
        <span>"Made by {@pot.potter}"</span>
        if @found.comparison is not none {
          <a href="#why"><VerdictBadge verdict={@pot.verdict}/></a>
        }
      </p>
    </hgroup>
    if @found.may_edit { <a class="button ghost" href="/pots/{id}/edit">"Edit"</a> }
    if @found.may_remove {
      <RemoveButton
        name={@found.details.name}
        shown={@found.details}
        warning="Any ratings go with it. This can't be undone."
        on.remove={
          await Server.pots.remove(id, value)
          router.replace("/pots")
        }
      />
    }
  </header>
  <div class="pot-summary">
    <div class="stack">
      <PictureToJudge pot={@pot}/>
      if @found.may_edit {
        <PhotoButtons pot={@pot} is_evidence_fixed={@found.is_evidence_fixed}/>
      }
    </div>
    <div class="stack">
      <dl class="facts">
        <div>
          <dt>
            {if @pot.glazes.size == 1 { "Glaze" } else { "Glazes" }}
          </dt>
          <dd><GlazeNames glazes={@pot.glazes} are_links={true}/></dd>
        </div>
        <div><dt>"Firing"</dt><dd><a href="/firings/{@pot.firing_id}">{@pot.firing}</a></dd></div>
        <Fact label="Fired on" value={locale.date(@pot.date)}/>
        <Fact label="Clay" value={@found.details.clay}/>
      </dl>
      <Notes text={@found.details.notes}/>
      <RatingsCard pot={@pot} opinions={@opinions}/>
    </div>
  </div>
  if @found.comparison is some(comparison) and @pot.verdict is some(verdict) {
    <Explanation pot={@pot} verdict={verdict} comparison={comparison}/>
  }
}
