// Draws names and addresses. Anyone can choose any name, so none may reach the text beside it.
import locale
import unicode
import ../../share/paragraphs { words_in }

// A <bdi> alone isn't enough, since a direction mark or a control character can end it early.
pub view Name(text: Str) { <bdi>{plain(text)}</bdi> }

// The text on one line, without its direction marks. It's for where there can be no markup.
pub fn plain(text: Str) -> Text {
  words_in(unicode.split_where(text, c => c < ' ').join(" ")).join(" ")
}

// As in "Ann, Bo, and Cy".
pub view NameList(names: [Text]) {
  live joints = locale.list(names.map(_ => "_")).split('_').list().map(it => Text(it))

  for at, joint in @joints key at {
    {joint}
    if names.get(at) is some(name) { <Name text={name}/> }
  }
}

// A mailbox in a right-to-left script could otherwise trade places with digits in its domain.
pub view Email(address: Str) {
  if address.is_ascii() {
    {address}
  } else {
    (mailbox, domain) = address.cut_last('@')
    <bdi dir="ltr">{mailbox}</bdi>
    "@{domain else ""}"
  }
}
