// Holds the words that are chosen in a draft. choosable.stet draws them.
import ../../share/paragraphs { Paragraph, Passage }
import ./choosing

// A var that was passed to each paragraph would have them all drawn again whenever it changed.
pub helper word_chooser(paragraphs: [Paragraph], initial: Passage? = none, is_open: Bool = true) {
  pub live draft = paragraphs
  pub var chosen: Passage? = initial
  pub live can_choose = is_open

  // Words that the form supplied never count as a first click.
  var is_supplied = true

  pub fn supply(passage: Passage?) {
    @chosen = passage
    @is_supplied = true
  }

  fn choose(passage: Passage?) {
    @chosen = passage
    @is_supplied = false
  }

  pub fn click(paragraph: Size, word: Size) {
    choose(choosing.after_click(if @is_supplied { none } else { @chosen }, paragraph, word))
  }

  pub fn press_arrow(paragraph: Size, step: Int, extends: Bool) {
    choose(choosing.after_arrow(@chosen, paragraph, @draft[paragraph].words.size, step, extends))
  }

  // `from` and `to` count bytes from the start of the paragraph.
  pub fn drag(paragraph: Size, from: Int, to: Int) {
    choose(choosing.after_drag(@draft[paragraph].words, paragraph, from, to))
  }
}
