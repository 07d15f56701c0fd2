// The field where a potter picks a pot's glazes from the book.
import editing { Draft }
import text_search
import widgets/combobox { Option }
import ../../share/groups { GlazeIds }
import ../../share/names
import ../../src/glazes { ListedGlaze }

pub view GlazePicker(book: List<ListedGlaze>, edit ids: Draft<GlazeIds>) {
  var search = ""
  var times_cleared = 0

  // This keeps the name of a glaze that's removed from the book after it was picked.
  var last_picked: List<Option> = []

  live options = book.map(it => Option { value: it.id, label: it.name })
  live picked_ids = @ids.map(id => Text(id.text()))
  live removed = @picked_ids.filter(id => not book.any(it => it.id == id)).map(id => Option {
    value: id,
    label: @last_picked.first_where(it => it.value == id)?.label else "A glaze",
  })

  live chosen = @options.filter(it => @picked_ids.has(it.value)) + @removed
  live matches = @options.filter(it => text_search.contains(it.label, @search))
  live named = @matches.filter(it => names.key(it.label) == names.key(@search))
  live typed = if @named is [only] { some(only) } else { none }

  // Otherwise the pot would be saved without the glaze that they'd begun to type.
  live problem: Text? = if @search.is_blank() {
    none
  } else if @typed is some(glaze) and @picked_ids.has(glaze.value) {
    some("You've already chosen {glaze.label}.")
  } else {
    some("Choose that glaze from the list, or clear what you typed.")
  }

  // They're sorted so that the same glazes, picked in another order, are no change.
  fn choose(picked: List<Option>) {
    @last_picked = picked
    @ids.clear()
    for option in picked.sorted_by(it => it.value[..]) { @ids.add().set(option.value) }
  }

  // A whole name counts without being clicked, as a firing's does.
  fn take_typed() {
    glaze = copy (@typed else return)
    if @picked_ids.has(glaze.value) { return }
    choose(@chosen + [glaze])
    @search = ""
    @times_cleared += 1
  }

  <div class="glaze-picker">
    <label for="glazes">"Glazes (up to three)"</label>
    <combobox.MultiSelect
      key={@times_cleared}
      id="glazes"
      chosen={@chosen}
      options={@matches}
      placeholder="Type to search"
      form-part={edit @ids}
      form-problem={@problem}
      on.search={@search = value}
      on.change={choose(value)}
      on.blur={take_typed()}
    >
      view chip(glaze) {
        {glaze.label}
        if @removed.has(glaze) { " (removed)" }
      }
    </combobox.MultiSelect>
  </div>
}
