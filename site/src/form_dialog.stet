// What the dialogs with forms in them share.
import calls { CallError }
import widgets/dialog

// Escape asks before it loses what's been typed, and a click outside does nothing.
pub view FormDialog(has_typing: Bool, on.close, children: view(), ...dialog) {
  <dialog.AlertDialog on.close={if await may_close(has_typing) { await on.close() }} ...>
    children()
  </dialog.AlertDialog>
}

pub fn may_close(has_typing: Bool) -> Bool {
  not has_typing
    or await dialog.confirm(
      "Discard what you’ve typed?",
      accept: "Discard it",
      decline: "Keep writing",
      is_destructive: true,
    )
}

// A form stays on what it was opened on, so if that has changed, pressing again wouldn't help. This
// gives the `advice` in place of that refusal, and leaves any other as it is.
pub fn explained(refusal: CallError, advice: Str) -> CallError {
  if refusal.code == "changed_elsewhere" { calls.invalid(advice) } else { refusal }
}

pub const amendment_has_changed =
  "Someone else has changed this amendment since you opened it. Cancel, and look at it again."
