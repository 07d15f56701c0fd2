// The field where a potter picks a pot's glazes from the book.
import editing { Draft }
import text_search
import widgets/combobox { Option }
import ../../share/groups { GlazeIds }
import ../../share/names
import ../../src/glazes { ListedGlaze }
import ../../src/shelf { WornGlaze }
import ./parts
import ./pot_parts { GlazeNames }

// A row that adds no glaze. A screen reader says "Added: nothing" when it's picked.
const no_glaze = Option { value: "", label: "nothing" }

pub view GlazePicker(book: List<ListedGlaze>, edit ids: Draft<GlazeIds>, saved: List<WornGlaze>) {
  var search = ""
  var times_cleared = 0

  // This keeps the name of a glaze that's removed from the book after it was picked.
  var last_picked: List<Option> = []

  live options = book.map(it => Option { value: it.id, label: it.name })
  live picked_ids = @ids.map(id => Text(id.text()))
  live removed = @picked_ids.filter(id => not book.any(it => it.id == id)).map(id => Option {
    value: id,
    label: @last_picked.first_where(it => it.value == id)?.label else "A glaze",
  })

  live chosen = @options.filter(it => @picked_ids.has(it.value)) + @removed

  live by_name = @options.map(it => (names.key(it.label), copy it))
  live search_key = names.key(@search)

  // An older club may have a glaze whose name reads the same as an empty field.
  live is_empty = @search_key.is_empty()
  live named = @by_name.filter(it => not @is_empty and it.0 == @search_key).map(it => copy it.1)
  live typed = if @named is [only] { some(only) } else { none }
  live repeated = @named.first_where(it => @picked_ids.has(it.value))

  // The list always begins with its first row highlighted, so that has to be what Enter should
  // pick.
  live first_rows = if @is_empty or @repeated is not none { [no_glaze] + @named } else { @named }
  live rows = @first_rows
    + @options.filter(it => text_search.contains(it.label, @search) and not @named.has(it))

  // Otherwise the pot would be saved without the glaze that they'd begun to type.
  live problem: Text? = if @is_empty {
    none
  } else if @repeated is some(glaze) {
    some("You've already chosen {glaze.label}.")
  } else {
    some("Choose that glaze from the list, or clear what you typed.")
  }

  // Stet asks whose glazes to keep with two buttons, but doesn't say what the other person's are.
  live question = parts.watch_for(".glaze-picker .field-error button")

  // They're sorted so that the same glazes, picked in another order, are no change.
  fn choose(picked: List<Option>) {
    @last_picked = picked
    @ids.clear()
    for option in picked.sorted_by(it => it.value[..]) { @ids.add().set(option.value) }
  }

  // A whole name counts without being clicked, as a firing's does. Returns whether there was one.
  fn take_typed() -> Bool {
    glaze = copy (@typed else return false)
    if @repeated is not none { return false }
    choose(@chosen + [glaze])
    @search = ""
    @times_cleared += 1
    true
  }

  <div class="glaze-picker">
    <label for="glazes">"Glazes (up to three)"</label>
    <combobox.MultiSelect
      key={@times_cleared}
      id="glazes"
      chosen={@chosen}
      options={@rows}
      placeholder="Type to search"
      form-part={edit @ids}
      form-problem={@problem}
      on.search={@search = value}
      on.change={choose(value.filter(it => it != no_glaze))}
      on.blur={_ = take_typed()}
      on.keydown.enter={
        // An open list has already taken its row, and cleared the field.
        if take_typed() {
          event.prevent_default()
          Window.focus("glazes")
        }
      }
    >
      view row(glaze) {
        if glaze != no_glaze {
          {glaze.label}
        } else if @repeated is some(again) {
          <span class="muted">"You've already chosen {again.label}"</span>
        } else {
          <span class="muted">"Choose a glaze"</span>
        }
      }
      view chip(glaze) {
        {glaze.label}
        if @removed.has(glaze) { " (removed)" }
      }
    </combobox.MultiSelect>
    if @question.is_there {
      <small class="danger" role="alert">
        "It's now saved with " <GlazeNames glazes={saved}/> "."
      </small>
    }
  </div>
}
