// The bar that stays at the foot of the window while words are chosen.
import browser
import icons { Icon }
import ./chooser { word_chooser }

// `children` are the things to do with the words.
pub view ChoiceBar(chooser: word_chooser, children: view()) {
  if chooser.chosen is some(passage) and passage.words(chooser.draft) is some(words) {
    <div class="choice-bar">
      <p role="status">
        <small>"{chooser.draft[passage.paragraph].label()} "</small>
        <span>"“{words.join(" ")}”"</span>
      </p>
      children()
      <button
        class="ghost icon"
        aria-label="Clear the selection"
        on.click={
          if document.get_selection() is some(selection) { selection.remove_all_ranges() }
          chooser.supply(none)
        }
      >
        <Icon name={icons.x}/>
      </button>
    </div>
  }
}
