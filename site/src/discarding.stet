// What a dialog asks before it closes on something that's been typed.
import widgets/dialog

pub fn agrees_to_discard() -> Bool {
  await dialog.confirm(
    "Discard what you’ve typed?",
    accept: "Discard it",
    decline: "Keep writing",
    is_destructive: true,
  )
}
