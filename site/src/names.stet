// Draws names and addresses. Anyone can choose any name, so none may reach the text beside it.
import locale
import ../../share/tidying { plain }

// A <bdi> alone isn't enough, since a direction mark or a control character can end it early.
pub view Name(text: Str) { <bdi>{plain(text)}</bdi> }

// As in "Ann, Bo, and Cy".
pub view NameList(names: [Text]) {
  // `locale.list` gives only text, and each name needs its own markup. So this lists a "_" in place
  // of each, and splits on those to get what goes before, between and after the names.
  live joints = locale.list(names.map(_ => "_")).split('_').list().map(it => Text(it))

  for at, joint in @joints key at {
    {joint}
    if names.get(at) is some(name) { <Name text={name}/> }
  }
}

// A mailbox in a right-to-left script could otherwise trade places with digits in its domain.
pub view Email(address: Str) {
  if address.is_ascii() {
    {address}
  } else {
    (mailbox, domain) = address.cut_last('@')
    <bdi dir="ltr">{mailbox}</bdi>
    "@{domain else ""}"
  }
}

// Anyone can choose any name, so this goes wherever a request is shown with one.
pub view SenderAddress(address: Text?, ...p) {
  <p class="remark address" ...>
    if address is some(confirmed) { <Email address={confirmed}/> } else { "No confirmed address" }
  </p>
}
