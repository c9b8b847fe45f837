// Tells the clerk if a wording or a reason seems to name a resident who sent a request.
import ./gathering { named_in }
import ./names { NameList }

pub table Audience | fate: Str {
  everyone         | "public"
  another_resident | "read by another resident"
}

// `subject` is what to call the wording. The warning has names in it, so it's never printed.
pub view NameWarning(subject: Str, wording: Str, names: [Text], audience: Audience = :everyone) {
  live named = named_in(wording, names)

  if not @named.is_empty() {
    <p class="alert warning screen-only">
      <span>
        "{subject} will be {audience.fate}, and it seems to name "
        <NameList names={@named}/>
        ", who sent a request."
      </span>
    </p>
  }
}
