// Small pieces that several screens use.
import calls { Seen }
import widgets/dialog

// One entry in a `dl.facts`. It's left out if nobody filled it in.
pub view Fact(label: Str, value: Str) {
  if not value.is_blank() { <div><dt>{label}</dt><dd>{value}</dd></div> }
}

pub view Notes(text: Str) {
  if not text.is_blank() { <p class="notes">{text}</p> }
}

// Asks first. `on.remove` is given `shown` as they saw it, so that a change since then stops it.
pub view RemoveButton<T: Copy + Equal + Owned>(
  name: Str,
  shown: T,
  warning: Str = "This can't be undone.",
  on.remove: Seen<T>,
) {
  live decision = calls.deciding_on(shown)

  <button
    class="ghost"
    on.click={
      is_sure = await dialog.confirm(
        "Remove “{name}”?",
        detail: warning,
        accept: "Remove it",
        is_destructive: true,
      )
      if is_sure { await on.remove(@decision.seen) }
    }
  >
    "Remove"
  </button>
}

// Whether anything on the page matches. A form has no other way to tell what Stet has added to it.
pub helper watch_for(selector: Str) {
  pub var is_there = false

  task watch {
    loop {
      @is_there = not Window.find(selector, "").is_empty()
      await Window.wait_for_match(selector)
    }
  }
}
