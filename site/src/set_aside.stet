// Recipes that were being edited when someone's new pot fixed them. Each stays on the device, as a
// form's draft does, so that it can become a variation.
import editing { Draft }
import json { Json }
import storage
import ../../src/rows { Parts, Recipe }

// A line may be unfinished. `parts` is what was typed, and `amount` is what that read as.
pub data TypedLine { material: Text, parts: Text, amount: Parts? }

pub TypedLine is Json

// By the glaze's id.
live recipes = storage.slot("recipes set aside", Map<Text, List<TypedLine>>(), area: :unsent)

pub fn keep(glaze_id: Text, recipe: Draft<Recipe>) {
  lines = recipe.map(line => TypedLine {
    material: line.material.text(),
    parts: line.parts.text(),
    amount: line.parts.value(),
  })

  @recipes.change(it => it[glaze_id] = copy lines)
}

pub fn discard(glaze_id: Text) {
  if @recipes.value.has(glaze_id) { @recipes.change(it => _ = it.swap_remove(glaze_id)) }
}

pub fn lines_of(glaze_id: Str) -> List<TypedLine>? { @recipes.value.get(glaze_id) }

pub fn type_in(edit recipe: Draft<Recipe>, lines: [TypedLine]) {
  for i, typed in lines {
    edit line = recipe.add()
    line.id.set(i)
    editing.enter(edit line.material, typed.material)
    editing.enter(
      edit line.parts,
      typed.amount.map(it => "{it}") else typed.parts,
      shown: typed.parts,
    )
  }
}

pub view VariationOffer(glaze_id: Text) {
  if lines_of(glaze_id) is some(lines) {
    <div class="alert warning stack" role="status">
      <p>
        "A pot came to wear this glaze before your change to its recipe was saved. Your recipe has been kept as you typed it."
      </p>
      <ul>
        for i, line in lines key i { <li>"{line.material} {line.parts}"</li> }
      </ul>
      <div class="row">
        <a class="button" href="/glazes/{glaze_id}/vary/typed">"Start a variation from it"</a>
        <button type="button" class="ghost" on.click={discard(glaze_id)}>
          "Discard this version"
        </button>
      </div>
    </div>
  }
}
