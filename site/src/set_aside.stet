// Recipes that were fixed while they were being edited. Each stays on the device, as a form's draft
// does, so that it can become a variation.
import editing { Draft }
import json { Json }
import storage
import ../../src/rows { Parts, Recipe }

// A line may be unfinished. `parts` is what was typed, and `amount` is what that read as.
pub data TypedLine { material: Text, parts: Text, amount: Parts? }

pub TypedLine is Json

// The glaze's state at the recipe's last change. Earlier releases didn't record that change, and
// had only the form's draft to go by.
type GlazeState = unworn | worn | unrecorded

GlazeState is Json

data TypedRecipe { lines: List<TypedLine>, glaze_was: GlazeState }

TypedRecipe is Json

// Both are by the glaze's id. A last change is none once it's been set aside.
live last_changes =
  storage.slot("recipes as last changed", Map<Text, TypedRecipe?>(), area: :unsent)

live recipes = storage.slot(
  "recipes set aside",
  Map<Text, TypedRecipe>(),
  from_text: read_recipes,
  area: :unsent,
)

// Earlier releases stored only the lines.
fn read_recipes(text: Str) -> Map<Text, TypedRecipe>? {
  older = json.try_decode<Map<Text, List<TypedLine>>>(text)
    else return json.try_decode<Map<Text, TypedRecipe>>(text)
  Map.of(older.keys(), id => (id, TypedRecipe { lines: older[id], glaze_was: :unrecorded }))
}

fn typed_recipe(draft: Draft<Recipe>, glaze_was: GlazeState) -> TypedRecipe {
  lines = draft.map(line => TypedLine {
    material: line.material.text(),
    parts: line.parts.text(),
    amount: line.parts.value(),
  })

  TypedRecipe { lines, glaze_was }
}

fn TypedRecipe.reads_as(self, saved: Recipe) -> Bool {
  @lines.map(it => (it.material, it.amount)) == saved.map(it => (Text(it.material), some(it.parts)))
}

// A recipe as its form showed it when the person last changed it. The form's draft won't do for
// that, since it takes in what others save.
pub helper last_change(glaze_id: Text) {
  // Another tab on this glaze may replace the one that's stored.
  var in_this_tab: TypedRecipe? = none
  pub live was_in_this_tab = @in_this_tab is not none

  pub fn record(draft: Draft<Recipe>, is_worn: Bool) {
    store(typed_recipe(draft, if is_worn { :worn } else { :unworn }))
  }

  pub fn forget() {
    @in_this_tab = none
    id = glaze_id
    if @last_changes.value.has(id) { @last_changes.change(it => _ = it.swap_remove(id)) }
  }

  // Offers it as a variation, once, unless it's what has been saved.
  pub fn set_aside(draft: Draft<Recipe>, saved: Recipe) {
    unrecorded = if draft.value() == saved { none } else { some(typed_recipe(draft, :unrecorded)) }
    stored = @last_changes.value.get(glaze_id) else unrecorded
    typed = copy (@in_this_tab else stored else return)
    if not typed.reads_as(saved) { keep(glaze_id, typed) }
    store(none)
  }

  fn store(typed: TypedRecipe?) {
    @in_this_tab = typed
    id = glaze_id
    @last_changes.change(it => it[id] = copy typed)
  }
}

fn keep(glaze_id: Text, typed: TypedRecipe) { @recipes.change(it => it[glaze_id] = copy typed) }

pub fn discard(glaze_id: Text) {
  if @recipes.value.has(glaze_id) { @recipes.change(it => _ = it.swap_remove(glaze_id)) }
}

pub fn lines_of(glaze_id: Str) -> List<TypedLine>? { @recipes.value.get(glaze_id)?.lines }

pub fn type_in(edit recipe: Draft<Recipe>, lines: [TypedLine]) {
  for i, typed in lines {
    edit line = recipe.add()
    line.id.set(i)
    editing.enter(edit line.material, typed.material)
    editing.enter(
      edit line.parts,
      typed.amount.map(it => "{it}") else typed.parts,
      shown: typed.parts,
    )
  }
}

table notice(glaze_was: GlazeState) -> Str {
  :unworn     => "A pot came to wear this glaze before your change to its recipe was saved. Your recipe has been kept as you typed it."
  :worn       => "This glaze's recipe was fixed before your change to it was saved. Your recipe has been kept as you typed it."
  :unrecorded => "This glaze's recipe was fixed before your change to it was saved. Check these lines from your form, since some may be someone else's."
}

pub view VariationOffer(glaze_id: Text) {
  if @recipes.value.get(glaze_id) is some(typed) {
    <div class="alert warning stack" role="status">
      <p>{notice(typed.glaze_was)}</p>
      <ul>
        for i, line in typed.lines key i { <li>"{line.material} {line.parts}"</li> }
      </ul>
      <div class="row">
        <a class="button" href="/glazes/{glaze_id}/vary/typed">"Start a variation from it"</a>
        <button type="button" class="ghost" on.click={discard(glaze_id)}>
          "Discard this version"
        </button>
      </div>
    </div>
  }
}
