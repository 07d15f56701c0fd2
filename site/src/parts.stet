// Small pieces that several screens use.
import widgets/dialog

// One entry in a `dl.facts`. It's left out if nobody filled it in.
pub view Fact(label: Str, value: Str) {
  if not value.is_blank() { <div><dt>{label}</dt><dd>{value}</dd></div> }
}

pub view Notes(text: Str) {
  if not text.is_blank() { <p class="notes">{text}</p> }
}

pub fn confirm_removal(name: Str, detail: Str = "This can't be undone.") -> Bool {
  await dialog.confirm(
    "Remove “{name}”?",
    detail: detail,
    accept: "Remove it",
    is_destructive: true,
  )
}
