// Small pieces that several screens use.
import widgets/dialog

// One entry in a `dl.facts`. It's left out if nobody filled it in.
pub view Fact(label: Str, value: Str) {
  if not value.is_blank() { <div><dt>{label}</dt><dd>{value}</dd></div> }
}

pub view Notes(text: Str) {
  if not text.is_blank() { <p class="notes">{text}</p> }
}

pub fn confirm_removal(name: Str, detail: Str = "This can't be undone.") -> Bool {
  await dialog.confirm(
    "Remove “{name}”?",
    detail: detail,
    accept: "Remove it",
    is_destructive: true,
  )
}

// Whether anything on the page matches. A form has no other way to tell what Stet has added to it.
pub helper watch_for(selector: Str) {
  pub var is_there = false

  task watch {
    loop {
      @is_there = not Window.find(selector, "").is_empty()
      await Window.wait_for_match(selector)
    }
  }
}
