// A paragraph whose words can be chosen by dragging, by clicking the first and the last, or with
// the arrow keys.
import browser
import icons { Icon }
import ../../share/paragraphs { Paragraph, Passage }
import ./choosing
import ./pieces { pieces_of, stretch_of }

// Holds the words that are chosen in a draft. A var that was passed to each paragraph would have
// them all drawn again whenever it changed.
pub helper word_chooser(draft: [Paragraph], initial: Passage? = none, is_open: Bool = true) {
  pub var chosen: Passage? = initial
  pub live can_choose = is_open

  // Words that the form supplied never count as a first click.
  var is_supplied = true

  pub fn supply(passage: Passage?) {
    @chosen = passage
    @is_supplied = true
  }

  fn choose(passage: Passage?) {
    @chosen = passage
    @is_supplied = false
  }

  pub fn click(paragraph: Size, word: Size) {
    choose(choosing.after_click(if @is_supplied { none } else { @chosen }, paragraph, word))
  }

  pub fn press_arrow(paragraph: Size, step: Int, extends: Bool) {
    choose(choosing.after_arrow(@chosen, paragraph, draft[paragraph].words.size, step, extends))
  }

  pub fn follow_drags(area: HTMLElement) {
    document.on_selectionchange(_ => {
      if is_open and drag_in(area) is some(Drag { paragraph, from, to }) {
        choose(choosing.after_drag(draft[paragraph].words, paragraph, from, to))
      }
    })
  }
}

// Goes around a chooser's Words. Each call of a listener costs a search of the whole page, so if
// every paragraph listened for drags, a click could take seconds.
pub view DragArea(chooser: word_chooser, children: view()) {
  <div on.mount={chooser.follow_drags(element)}>children()</div>
}

// `at` is the paragraph's position in the draft, and the `marked` passages are underlined.
// In a text that `is_long`, words get elements of their own only once a pointer has come to them.
// `on.confirm` hears Enter.
pub view Words(
  paragraph: Paragraph,
  at: Size,
  marked: [Passage],
  is_long: Bool,
  chooser: word_chooser,
  on.confirm,
) {
  live marks = marked.filter(passage => passage.paragraph == at)

  // The words read this, so that they aren't drawn again for a choice in another paragraph.
  live chosen_here = if chooser.chosen?.paragraph == at { chooser.chosen } else { none }
  var reached = Set<Size>()
  live pieces = pieces_of(
    at,
    paragraph.words.size,
    if @chosen_here is some(it) { @marks + [it] } else { @marks },
    stretch => not is_long or @reached.has(stretch),
  )

  fn take_apart(word: Size) {
    if is_long and chooser.can_choose { @reached.add(stretch_of(word)) }
  }

  fn click(word: Size) {
    // A drag inside one word ends with a click, which mustn't undo it.
    if chooser.can_choose and document.get_selection()?.is_collapsed != false {
      chooser.click(at, word)
    }
  }

  fn press(event: KeyEvent) {
    if event.alt or event.meta { return }
    match event.key {
      "ArrowRight" => chooser.press_arrow(at, 1, event.shift)
      "ArrowLeft" => chooser.press_arrow(at, -1, event.shift)
      "Enter" if chooser.chosen is not none => on.confirm()
      else => return
    }

    event.prevent_default()
  }

  // A click comes to the paragraph, and not to a word, if its own press took the words apart.
  // allow(a11y): The arrow keys choose words too.
  <span
    class="words"
    class.choosable={chooser.can_choose}
    role="group"
    aria-label={paragraph.label()}
    tabindex={if chooser.can_choose { 0 }}
    data-paragraph={at}
    on.keydown={press(event)}
    on.pointerenter={take_apart(0)}
    on.click={
      if is_long and event.target_is_self and word_under(event) is some(word) { click(word) }
    }
  >
    for piece in @pieces key piece.start {
      first = piece.start
      is_word = piece.end == first + 1
      if first > 0 {
        <span
          class.marked={@marks.any(it => spans_gap(it, at, first))}
          class.chosen={@chosen_here is some(it) and spans_gap(it, at, first)}
        >
          " "
        </span>
      }
      <span
        role="presentation"
        class.word={is_word}
        class.marked={@marks.any(it => it.has(at, first))}
        class.chosen={@chosen_here?.has(at, first) == true}
        data-word={if is_word { first }}
        on.pointerover={take_apart(first)}
        on.click={if is_word { click(first) }}
      >
        {paragraph.words[first..piece.end].join(" ")}
      </span>
    }
  </span>
}

fn word_under(click: PointerEvent) -> Size? {
  position_in(try document.element_from_point(click.client_x, click.client_y), "data-word")
}

fn position_in(element: Element, attribute: Str) -> Size? {
  Size.of(try element.get_attribute(attribute)?.to_int())
}

fn spans_gap(passage: Passage, paragraph: Size, next_word: Size) -> Bool {
  passage.has(paragraph, next_word - 1) and passage.has(paragraph, next_word)
}

// `from` and `to` count bytes from the start of the paragraph that the drag starts in.
data Drag { paragraph: Size, from: Int, to: Int }

// The browser's selection, if it starts in one of the area's paragraphs.
fn drag_in(area: HTMLElement) -> Drag? {
  selection = try document.get_selection()
  if selection.is_collapsed { return none }
  dragged = selection.get_range_at(0)
  if not area.contains(dragged.start_container) { return none }
  start =
    try (dragged.start_container.as<HTMLElement>() else dragged.start_container.parent_element)
  element = try start.closest(":has(> [data-paragraph])")?.query_selector("[data-paragraph]")
  paragraph = try position_in(element, "data-paragraph")

  lead = Range()
  lead.set_start(element, 0)
  lead.set_end(dragged.start_container, dragged.start_offset)
  from = lead.to_string().size
  lead.set_end(dragged.end_container, dragged.end_offset)
  Drag { paragraph, from, to: lead.to_string().size }
}

// Stays at the foot of the window while words are chosen. `children` are the things to do with
// them.
pub view ChoiceBar(draft: [Paragraph], chooser: word_chooser, children: view()) {
  if chooser.chosen is some(passage) and passage.words(draft) is some(words) {
    <div class="choice-bar">
      <p role="status">
        <small>"{draft[passage.paragraph].label()} "</small>
        <span>"“{words.join(" ")}”"</span>
      </p>
      children()
      <button
        class="ghost icon"
        aria-label="Clear the selection"
        on.click={
          if document.get_selection() is some(selection) { selection.remove_all_ranges() }
          chooser.supply(none)
        }
      >
        <Icon name={icons.x}/>
      </button>
    </div>
  }
}
