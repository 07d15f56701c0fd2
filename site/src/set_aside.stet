// How a device stores what was typed in a recipe, and how earlier releases did. kept_recipe.stet
// says when. Devices already have these, so the slots and each `as` keep the names that they use.
import editing { Draft }
import json { Json }
import storage
import ../../src/rows { Parts, Recipe }

// ## A recipe as it stood in a form, finished or not

// `parts` is what was typed, and `amount` is what that read as.
pub data TypedLine { material: Text, parts: Text, amount: Parts? }

pub TypedLine is Json

// How the lines were come by. The first two were recorded at the person's own change, when no pot
// wore the glaze or when one did. Lines that are salvaged from a draft may include someone else's.
pub type Origin = typed_while_unworn | typed_while_worn | salvaged

pub Origin is Json {
  typed_while_unworn as "unworn"
  typed_while_worn as "worn"
  salvaged as "unrecorded"
}

pub data TypedRecipe { lines: List<TypedLine>, origin: Origin }

pub TypedRecipe is Json { origin as "glaze_was" }

pub fn TypedRecipe.of(draft: Draft<Recipe>, origin: Origin) -> TypedRecipe {
  lines = draft.map(line => TypedLine {
    material: line.material.text(),
    parts: line.parts.text(),
    amount: line.parts.value(),
  })

  TypedRecipe { lines, origin }
}

pub fn TypedRecipe.reads_as(self, saved: Recipe) -> Bool {
  @lines.map(it => (it.material, it.amount)) == saved.map(it => (Text(it.material), some(it.parts)))
}

pub fn TypedRecipe.type_into(self, edit recipe: Draft<Recipe>) {
  for i, typed in @lines {
    edit line = recipe.add()
    line.id.set(i)
    editing.enter(edit line.material, typed.material)
    editing.enter(
      edit line.parts,
      typed.amount.map(it => "{it}") else typed.parts,
      shown: typed.parts,
    )
  }
}

// ## The last change

pub type LastChange =
  | unknown  // None was recorded, or it has been forgotten.
  | recorded(TypedRecipe)
  | dealt_with  // It has had its one chance to be kept.

// By the glaze's id. `unknown` is stored as no entry, and `dealt_with` as an entry that's none.
live last_changes =
  storage.slot("recipes as last changed", Map<Text, TypedRecipe?>(), area: :unsent)

pub fn last_change(glaze_id: Str) -> LastChange {
  entry = @last_changes.value.get(glaze_id) else return :unknown
  if entry is some(typed) { :recorded(typed) } else { :dealt_with }
}

pub fn set_last_change(glaze_id: Text, change: LastChange) {
  match change {
    :unknown => if @last_changes.value.has(glaze_id) {
      @last_changes.change(it => _ = it.swap_remove(glaze_id))
    }
    :recorded(typed) => @last_changes.change(it => it[glaze_id] = copy typed)
    :dealt_with => @last_changes.change(it => it[glaze_id] = none)
  }
}

// ## The kept recipe

// By the glaze's id.
live kept_recipes = storage.slot(
  "recipes set aside",
  Map<Text, TypedRecipe>(),
  from_text: read_kept_recipes,
  area: :unsent,
)

// Earlier releases stored only the lines, which they took from the form's draft.
fn read_kept_recipes(text: Str) -> Map<Text, TypedRecipe>? {
  older = json.try_decode<Map<Text, List<TypedLine>>>(text)
    else return json.try_decode<Map<Text, TypedRecipe>>(text)
  Map.of(older.keys(), id => (id, TypedRecipe { lines: older[id], origin: :salvaged }))
}

pub fn kept(glaze_id: Str) -> TypedRecipe? { @kept_recipes.value.get(glaze_id) }

pub fn keep(glaze_id: Text, typed: TypedRecipe) {
  @kept_recipes.change(it => it[glaze_id] = copy typed)
}

pub fn discard(glaze_id: Text) {
  if @kept_recipes.value.has(glaze_id) { @kept_recipes.change(it => _ = it.swap_remove(glaze_id)) }
}
