// Someone's new pot, or their filling it in first, can fix a recipe while it's being edited. What
// was typed can't be saved then, so it's kept on the device, and offered as a variation.
//
// 1. Each change that the person makes to the recipe is recorded. The form's draft won't do for
//    that, since it takes in what others save.
// 2. The record is forgotten when the form is saved or canceled, or the change is given up.
// 3. If the recipe is fixed before that, the record becomes the glaze's kept recipe.
// 4. That's offered until it's discarded, its variation is added, or either form is canceled.
import editing { Draft }
import ../../src/glazes { GlazePage }
import ../../src/rows { Recipe }
import ./set_aside { LastChange, Origin, TypedRecipe }

// The form that edits a glaze tells this what happens in it.
pub helper recipe_keeper(glaze_id: Text) {
  // Another tab on this glaze may replace or forget the record that's stored.
  var recorded_here: TypedRecipe? = none

  pub fn person_changed(recipe: Draft<Recipe>, glaze: GlazePage) {
    origin: Origin = if glaze.pots.is_empty() { :typed_while_unworn } else { :typed_while_worn }
    set_last_change(:recorded(TypedRecipe.of(recipe, origin)))
  }

  pub fn form_saved() { set_last_change(:unknown) }

  pub fn form_canceled() {
    set_last_change(:unknown)
    set_aside.discard(glaze_id)
  }

  // This follows any change to the recipe, its draft or its lock, whoever made it. The person has
  // given up their change once it's been put back, or its draft has gone.
  pub fn form_settled(recipe: Draft<Recipe>, glaze: GlazePage, has_draft: Bool) {
    is_as_saved = recipe.value() == glaze.details.recipe
    can_be_put_back = @recorded_here is not none and not glaze.is_recipe_fixed
    if is_as_saved and (can_be_put_back or not has_draft) { return set_last_change(:unknown) }
    if not glaze.is_recipe_fixed { return }

    match last_change() {
      :recorded(typed) => keep(typed, glaze)

      // The draft is from a release that recorded nothing, or another tab forgot the record.
      :unknown => if not is_as_saved { keep(TypedRecipe.of(recipe, :salvaged), glaze) }
      :dealt_with => {}
    }
  }

  // A change is kept only once, so that it doesn't come back after it's been discarded.
  fn keep(typed: TypedRecipe, glaze: GlazePage) {
    if not typed.reads_as(glaze.details.recipe) { set_aside.keep(glaze_id, typed) }
    set_last_change(:dealt_with)
  }

  fn last_change() -> LastChange {
    :recorded(@recorded_here else return set_aside.last_change(glaze_id))
  }

  fn set_last_change(change: LastChange) {
    @recorded_here = if change is :recorded(typed) { some(typed) } else { none }
    set_aside.set_last_change(glaze_id, change)
  }
}

// What the form for a variation starts from.
pub fn for_variation(glaze_id: Str) -> TypedRecipe? { set_aside.kept(glaze_id) }

pub fn variation_added_or_canceled(glaze_id: Text) { set_aside.discard(glaze_id) }

table notice(origin: Origin) -> Str {
  :typed_while_unworn => "A pot came to wear this glaze before your change to its recipe was saved. Your recipe has been kept as you typed it."
  :typed_while_worn   => "This glaze's recipe was fixed before your change to it was saved. Your recipe has been kept as you typed it."
  :salvaged           => "This glaze's recipe was fixed before your change to it was saved. Check these lines from your form, since some may be someone else's."
}

pub view VariationOffer(glaze_id: Text) {
  if set_aside.kept(glaze_id) is some(typed) {
    <div class="alert warning stack" role="status">
      <p>{notice(typed.origin)}</p>
      <ul>
        for i, line in typed.lines key i { <li>"{line.material} {line.parts}"</li> }
      </ul>
      <div class="row">
        <a class="button" href="/glazes/{glaze_id}/vary/typed">"Start a variation from it"</a>
        <button type="button" class="ghost" on.click={set_aside.discard(glaze_id)}>
          "Discard this version"
        </button>
      </div>
    </div>
  }
}
