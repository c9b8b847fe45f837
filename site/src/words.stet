// A paragraph whose words can be chosen by dragging, by clicking the first and the last, or with
// the arrow keys.
import browser
import icons { Icon }
import ../../share/paragraphs { Paragraph, Passage }
import ./choosing

// `at` is the paragraph's position in the draft, and the `marked` passages are underlined.
// `on.confirm` hears Enter.
pub view Words(
  paragraph: Paragraph,
  at: Size,
  marked: [Passage],
  can_choose: Bool = true,
  edit chosen: Passage?,
  on.confirm,
) {
  live marks = marked.filter(passage => passage.paragraph == at)

  fn follow_drags(element: HTMLElement) {
    document.on_selectionchange(_ => {
      if can_choose and dragged_bytes(element) is some((from, to)) {
        @chosen = choosing.after_drag(paragraph.words, at, from, to)
      }
    })
  }

  fn click(word: Size) {
    // A drag inside one word ends with a click, which mustn't undo it.
    if can_choose and document.get_selection()?.is_collapsed != false {
      @chosen = choosing.after_click(@chosen, at, word)
    }
  }

  fn press(event: KeyEvent) {
    if event.alt or event.meta { return }
    size = paragraph.words.size
    match event.key {
      "ArrowRight" => @chosen = choosing.after_arrow(@chosen, at, size, 1, event.shift)
      "ArrowLeft" => @chosen = choosing.after_arrow(@chosen, at, size, -1, event.shift)
      "Enter" if @chosen is not none => on.confirm()
      else => return
    }

    event.prevent_default()
  }

  <span
    class="words"
    class.choosable={can_choose}
    role="group"
    aria-label={paragraph.label()}
    tabindex={if can_choose { 0 }}
    on.mount={follow_drags(element)}
    on.keydown={press(event)}
  >
    for i, word in paragraph.words key i {
      if i > 0 {
        <span
          class.marked={@marks.any(it => spans_gap(it, at, i))}
          class.chosen={@chosen is some(it) and spans_gap(it, at, i)}
        >
          " "
        </span>
      }
      <span
        role="presentation"
        class="word"
        class.marked={@marks.any(it => it.has(at, i))}
        class.chosen={@chosen?.has(at, i) == true}
        on.click={click(i)}
      >
        {word}
      </span>
    }
  </span>
}

fn spans_gap(passage: Passage, paragraph: Size, next_word: Size) -> Bool {
  passage.has(paragraph, next_word - 1) and passage.has(paragraph, next_word)
}

// Where the browser's selection starts and ends in the element's text, if it starts in that
// paragraph.
fn dragged_bytes(element: HTMLElement) -> (Int, Int)? {
  selection = try document.get_selection()
  if selection.is_collapsed { return none }
  dragged = selection.get_range_at(0)
  if not (try element.parent_element).contains(dragged.start_container) { return none }

  lead = Range()
  lead.set_start(element, 0)
  lead.set_end(dragged.start_container, dragged.start_offset)
  from = lead.to_string().size
  lead.set_end(dragged.end_container, dragged.end_offset)
  (from, lead.to_string().size)
}

// Stays at the foot of the window while words are chosen. `children` are the things to do with
// them.
pub view ChoiceBar(draft: [Paragraph], edit chosen: Passage?, children: view()) {
  if @chosen is some(passage) and passage.words(draft) is some(words) {
    <div class="choice-bar">
      <p role="status">
        <small>"{draft[passage.paragraph].label()} "</small>
        <span>"“{words.join(" ")}”"</span>
      </p>
      children()
      <button
        class="ghost icon"
        aria-label="Clear the selection"
        on.click={
          if document.get_selection() is some(selection) { selection.remove_all_ranges() }
          @chosen = none
        }
      >
        <Icon name={icons.x}/>
      </button>
    </div>
  }
}
