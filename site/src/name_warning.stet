// Tells the clerk if a wording seems to name a resident who sent a request.
import locale
import ./gathering { named_in }

// `subject` is what to call the wording. The warning has names in it, so it's never printed.
pub view NameWarning(subject: Str, wording: Str, names: [Text]) {
  live named = named_in(wording, names)

  if not @named.is_empty() {
    <p class="alert warning screen-only">
      "{subject} will be public, and it seems to name {locale.list(@named)}, who sent a request."
    </p>
  }
}
