// Where a potter or a kiln leader adds a pot, or corrects one.
import drafts
import editing { Draft }
import locale
import router
import ../../src/account
import ../../src/firings { ListedFiring }
import ../../src/gallery
import ../../src/glazes { ListedGlaze }
import ../../src/pots { PotDetails, PotEntry }
import ../../src/rows { Shape, Swatch }
import ../../src/shelf { PotCard }
import ./drawing { PotDrawing }
import ./firing_picker { FiringPicker }
import ./glaze_picker { GlazePicker }
import ./layout { Field, Shell }
import ./pot_parts { glazes_text }
import ./potter_picker { PotterPicker }

// The form starts at the latest firing, unless the address names another.
view NewPot(firing: Text? = none) at "/pots/new" in Shell {
  live log = await Server.firings.list()
  live book = await Server.glazes.list()
  live me = await Server.account.me()
  var draft = Draft<PotEntry>.blank().preset((edit new) => {
    if @me.is_leader { new.potter_id.set(@me.id) }
    if @log.first() is some(latest) { new.details.firing_id.set(firing else latest.id) }
  })

  // Otherwise a kiln leader who's demoted would be stuck with a potter that they can't see.
  task drop_potter {
    restart on (@me.is_leader, @draft.potter_id)

    if not @me.is_leader { @draft.potter_id.set(none) }
  }

  <title>"Add a pot"</title>
  <h1>"Add a pot"</h1>
  if @log.is_empty() {
    <p class="alert warning editor">
      "A kiln leader has to record the firing before you can add a pot."
    </p>
  }
  <form
    class="card editor"
    edits={edit @draft}
    key={1}
    on.submit={
      id = await Server.pots.add(form)
      router.replace("/pots/{id}")
    }
  >
    <PotFields pot={edit @draft.details} log={@log} book={@book}>
      if @me.is_leader {
        <PotterPicker id={edit @draft.potter_id} present_id={@me.id} present_name={@me.name}/>
      }
    </PotFields>
    <drafts.Autosave name="pot"/>
    <footer>
      <button
        type="button"
        on.click={
          form.reset()
          router.push("/pots")
        }
      >
        "Cancel"
      </button>
      <button class="primary">"Add the pot"</button>
    </footer>
  </form>
}

view EditPot(id: Text) at "/pots/{id}/edit" in Shell {
  live found = await Server.gallery.one_pot(id)
  live log = await Server.firings.list()
  live book = await Server.glazes.list()
  var draft = Draft.of(PotEntry { details: @found.details, potter_id: @found.potter_id })

  // Someone's rating can fix the firing and the glazes while this is open, or before its draft
  // comes back. Others that were picked can't be saved then, and mustn't stop the rest.
  task restore_sources {
    restart on (@found.is_evidence_fixed, @draft.details.firing_id, @draft.details.glaze_ids)

    if @found.is_evidence_fixed {
      @draft.details.firing_id.set(@found.details.firing_id)
      @draft.details.glaze_ids.set(@found.details.glaze_ids)
    }
  }

  // The same for its potter.
  task restore_potter {
    restart on (@found.may_change_potter, @draft.potter_id)

    if not @found.may_change_potter { @draft.potter_id.set(@found.potter_id) }
  }

  <title>"Edit a pot"</title>
  <h1>"Edit a pot"</h1>
  <form
    class="card editor"
    edits={edit @draft}
    key={id}
    on.submit={
      await Server.pots.correct(id, form)
      router.return_to("/pots/{id}")
    }
  >
    <PotFields
      pot={edit @draft.details}
      log={@log}
      book={@book}
      saved={@found.card}
      is_fixed={@found.is_evidence_fixed}
    >
      if @found.may_change_potter and @found.potter_id is some(potter_id) {
        <PotterPicker
          id={edit @draft.potter_id}
          present_id={potter_id}
          present_name={@found.card.potter}
        />
      } else if @found.potter_id is not none {
        <div>
          <Field label="Potter" value={@found.card.potter} disabled/>
          <small class="muted">
            "This pot has been rated, so its potter is fixed. If that's the wrong name, remove the pot and add it again, or have its ratings taken back."
          </small>
        </div>
      }
    </PotFields>
    <drafts.Autosave name="pot"/>
    <footer>
      <button
        type="button"
        on.click={
          form.reset()
          router.return_to("/pots/{id}")
        }
      >
        "Cancel"
      </button>
      <button class="primary">"Save"</button>
    </footer>
  </form>
}

// `children` is any field for its potter.
view PotFields(
  edit pot: Draft<PotDetails>,
  log: List<ListedFiring>,
  book: List<ListedGlaze>,
  saved: PotCard? = none,
  is_fixed: Bool = false,
  children: view(),
) {
  live picked = book.filter(it => @pot.glaze_ids.any(id => id.value() == it.id))
  live swatches: List<Swatch> = if @picked.is_empty() {
    [:white]
  } else {
    @picked.map(it => it.swatch)
  }

  <Field label="Name" placeholder="Pinched tea bowl" value={edit @pot.name} required/>
  children()
  if is_fixed and saved is some(rated) {
    these = if rated.glazes.size == 1 { "That glaze" } else { "Those glazes" }
    <p class="alert">
      "This pot has been rated as {glazes_text(rated.glazes)}. {these} and its firing, {rated.firing} ({locale.date(rated.date)}), are now fixed. If either is wrong, ask a kiln leader to correct it."
    </p>
  } else {
    <div class="fields">
      <FiringPicker log={log} id={edit @pot.firing_id} is_saved={saved is not none}/>
      <div>
        <GlazePicker book={book} ids={edit @pot.glaze_ids} saved={saved?.glazes else []}/>
        <small>"Not in the list? " <a href="/glazes/new">"Add the glaze first"</a></small>
      </div>
    </div>
  }
  <fieldset>
    <legend>"Shape"</legend>
    <div class="choices">
      for shape in Shape.all key shape {
        <label>
          <input type="radio" value={shape.name} checked={edit @pot.shape}/>
          <PotDrawing shape={shape} swatches={@swatches}/>
          {shape.name}
        </label>
      }
    </div>
  </fieldset>
  <Field label="Clay" placeholder="Grogged white stoneware" value={edit @pot.clay}/>
  <div><label>"Notes" <textarea value={edit @pot.notes}></textarea></label></div>
}
