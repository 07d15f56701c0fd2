// Where a member adds a glaze, varies one, or corrects their own.
import drafts
import editing { Draft }
import icons { Icon }
import router
import ../../share/names
import ../../src/glazes { GlazeDetails }
import ../../src/rows { Swatch }
import ./drawing { PotDrawing }
import ./kept_recipe { recipe_keeper, VariationOffer }
import ./layout { Field, Shell }
import ./set_aside { TypedRecipe }

view NewGlaze() at "/glazes/new" in Shell {
  <title>"Add a glaze"</title>
  <h1>"Add a glaze"</h1>
  <NewGlazeForm original={none}/>
}

view VaryGlaze(id: Text) at "/glazes/{id}/vary" in Shell {
  live glaze = await Server.glazes.one(id)

  <VariationHeading original={@glaze.details.name}/>
  <NewGlazeForm original={@glaze.details}/>
}

view VaryAsTyped(id: Text) at "/glazes/{id}/vary/typed" in Shell {
  live glaze = await Server.glazes.one(id)

  <VariationHeading original={@glaze.details.name}/>
  <NewGlazeForm
    original={@glaze.details}
    typed={kept_recipe.for_variation(id)}
    on.finish={kept_recipe.variation_added_or_canceled(id)}
  />
}

view VariationHeading(original: Str) {
  <title>"Make a variation"</title>
  <hgroup>
    <h1>"A variation on {original}"</h1>
    <p>"It's saved as a glaze of its own, so that each recipe is judged by its own pots."</p>
  </hgroup>
}

// `typed` takes the place of the original's recipe. The form is finished once it's saved or
// canceled.
view NewGlazeForm(original: GlazeDetails?, typed: TypedRecipe? = none, on.finish) {
  var draft = Draft<GlazeDetails>.blank().preset((edit new) => {
    if original is some(details) {
      new.swatch.set(details.swatch)
      if typed is some(recipe) {
        recipe.type_into(edit new.recipe)
      } else {
        new.recipe.set(details.recipe)
      }
    }
  })

  <form
    class="card editor"
    edits={edit @draft}
    key={1}
    on.submit={
      id = await Server.glazes.add(form)
      await on.finish()
      router.replace("/glazes/{id}")
    }
  >
    <Field label="Name" placeholder="Copper Penny" value={edit @draft.name} required/>
    <GlazeFields glaze={edit @draft}/>
    <drafts.Autosave name="glaze"/>
    <footer>
      <button
        type="button"
        on.click={
          form.reset()
          on.finish()
          router.push("/glazes")
        }
      >
        "Cancel"
      </button>
      <button class="primary">"Add the glaze"</button>
    </footer>
  </form>
}

view EditGlaze(id: Text) at "/glazes/{id}/edit" in Shell {
  live glaze = await Server.glazes.one(id)
  var draft = Draft.of(@glaze.details)
  var is_respelling = false
  live keeper = recipe_keeper(id)

  // Someone's rating can fix the name while this is open, or before its draft comes back. A new one
  // can't be saved then, and mustn't stop the rest. What's typed after that is left alone, since a
  // respelling doesn't read the same until it's finished.
  task restore_name {
    restart on (@glaze.is_name_fixed, @draft.name)

    if not @glaze.is_name_fixed {
      @is_respelling = false
    } else if not @is_respelling
        and names.key(@draft.name.text()) != names.key(@glaze.details.name) {
      @draft.name.set(@glaze.details.name)
    }
  }

  // The same for a recipe that has been fixed, once the keeper has seen what was typed in it.
  task restore_recipe {
    restart on (@glaze.is_recipe_fixed, @draft.recipe, drafts.exists("glaze"))

    await next_draw()  // Until then, the draft may only be behind someone else's correction.
    @keeper.form_settled(@draft.recipe, @glaze, has_draft: drafts.exists("glaze"))
    if @glaze.is_recipe_fixed and @draft.recipe.value() != @glaze.details.recipe {
      @draft.recipe.set(@glaze.details.recipe)
    }
  }

  <title>"Edit a glaze"</title>
  <h1>"Edit a glaze"</h1>
  <form
    class="card editor"
    edits={edit @draft}
    key={id}
    on.submit={
      await Server.glazes.correct(id, form)
      @keeper.form_saved()
      router.return_to("/glazes/{id}")
    }
  >
    <Field
      label="Name"
      value={edit @draft.name}
      required
      on.input={@is_respelling = @glaze.is_name_fixed}
    />
    if @glaze.is_name_fixed {
      <p class="alert">
        "A rated pot wears this glaze, so its name is fixed, apart from capitals and spacing. If it's wrong, ask a kiln leader to correct it."
      </p>
    }
    <GlazeFields
      glaze={edit @draft}
      is_recipe_fixed={@glaze.is_recipe_fixed}
      is_recipe_fixed_once_written={@glaze.is_recipe_fixed_once_written}
      on.recipe_change={@keeper.person_changed(@draft.recipe, @glaze)}
    />
    <VariationOffer glaze_id={id}/>
    <drafts.Autosave name="glaze"/>
    <footer>
      <button
        type="button"
        on.click={
          form.reset()
          @keeper.form_canceled()
          router.return_to("/glazes/{id}")
        }
      >
        "Cancel"
      </button>
      <button class="primary">"Save"</button>
    </footer>
  </form>
}

view GlazeFields(
  edit glaze: Draft<GlazeDetails>,
  is_recipe_fixed: Bool = false,
  is_recipe_fixed_once_written: Bool = false,
  on.recipe_change,
) {
  <fieldset>
    <legend>"What it should look like"</legend>
    <div class="choices">
      for swatch in Swatch.all key swatch {
        <label>
          <input type="radio" value={swatch.name} checked={edit @glaze.swatch}/>
          <PotDrawing shape={:jar} swatches={[swatch]}/>
          {swatch.name}
        </label>
      }
    </div>
  </fieldset>
  if is_recipe_fixed {
    <p class="alert">
      "Pots already wear this recipe. To change it, make a variation, or ask a kiln leader to correct a slip."
    </p>
  } else if is_recipe_fixed_once_written {
    <p class="alert warning">
      "A pot wears this glaze, so once its recipe is saved, only a kiln leader can change it. Add every line before you save."
    </p>
  }

  // If these were removed, the page would warn that what was typed in them may be lost.
  <div hidden={is_recipe_fixed}>
    <RecipeFields glaze={edit @glaze} on.change={on.recipe_change()}/>
  </div>
  <div><label>"Notes" <textarea value={edit @glaze.notes}></textarea></label></div>
}

// `on.change` hears only of the person's own changes.
view RecipeFields(edit glaze: Draft<GlazeDetails>, on.change) {
  // Someone who presses Enter after a line means to go on, and a save may be their only one.
  fn hold_enter(key: KeyEvent) {
    if key.key == "Enter" and key.in_text_field { key.prevent_default() }
  }

  <fieldset class="ingredients" on.input={on.change()} on.keydown={hold_enter(event)}>
    <legend>"Recipe, in parts by weight"</legend>
    for i, _line in @glaze.recipe {
      <div class="ingredient">
        <div>
          <input
            aria-label="Material {i + 1}"
            placeholder="Material"
            value={edit @glaze.recipe[i].material}
          />
        </div>
        <div>
          <input
            aria-label="Parts {i + 1}"
            placeholder="Parts"
            inputmode="decimal"
            value={edit @glaze.recipe[i].parts}
          />
        </div>
        <button
          type="button"
          class="ghost icon"
          aria-label="Remove material {i + 1}"
          on.click={
            _ = @glaze.recipe.remove(i)
            on.change()
          }
        >
          <Icon name={icons.x}/>
        </button>
      </div>
    }
    <button
      type="button"
      on.click={
        @glaze.recipe.add().id.set(Random.below(1 << 50))
        on.change()
      }
    >
      <Icon name={icons.plus}/>"Add a material"
    </button>
  </fieldset>
}
