// The clerk's "Words to insert". Until she has `typed` a wording, it follows the words she chooses.
import ../../share/amending { Change }
import ../../share/paragraphs { words_in }
import ../../share/quoting { quote }
import ./chooser { word_chooser }
import ./redline { Redline }

// A form reads this as its `wording`.
pub view WordingField(chooser: word_chooser, edit typed: Text?) {
  <label>
    "Words to insert"
    <textarea
      id="wording"
      name="wording"
      class="wording"
      value={wording_in(chooser, @typed)}
      on.input={@typed = value}
    ></textarea>
  </label>
  if @typed is not none and change_in(chooser, @typed) is some(change) {
    <Redline quote={quote(chooser.draft, change)}/>
  }
}

pub fn focus_wording() { Window.focus("wording") }

// This is none while no words are chosen.
pub fn change_in(chooser: word_chooser, typed: Text?) -> Change? {
  Change { passage: try chooser.chosen, insert: words_in(wording_in(chooser, typed)) }
}

fn wording_in(chooser: word_chooser, typed: Text?) -> Text {
  typed else chooser.chosen?.words(chooser.draft)?.join(" ") else ""
}
