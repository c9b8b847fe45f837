// Draws text whose words can be chosen by dragging, by clicking the first and the last, or with the
// arrow keys. In each view, `on.confirm` hears Enter.
import browser
import ../../share/paragraphs { Paragraph, Passage }
import ./book { Annotated, Entry, Paragraphs }
import ./chooser { word_chooser }
import ./long_minutes { has_many_words }
import ./pieces { pieces_of, stretch_of }
import ./pointing { Drag, drag_in, word_under }

// The whole draft. The `marked` passages are underlined, and `notes` draws the margin beside each
// paragraph that has one, given its position.
pub view ChoosableDraft(
  chooser: word_chooser,
  marked: [Passage] = [],
  notes: view(Size),
  on.confirm,
) {
  live is_long = has_many_words(chooser.draft)

  <DragArea chooser={chooser}>
    <Paragraphs paragraphs={chooser.draft}>
      view entry(at, paragraph) {
        marks = marked.filter(it => it.paragraph == at)
        <Annotated id="paragraph-{at}" has_notes={not marks.is_empty()}>
          <Entry paragraph={paragraph}>
            <Words
              paragraph={paragraph}
              at={at}
              marks={marks}
              is_long={@is_long}
              chooser={chooser}
              on.confirm={on.confirm()}
            />
          </Entry>
          view margin() { notes(at) }
        </Annotated>
      }
    </Paragraphs>
  </DragArea>
}

// This is for a ChoosableDraft.
pub fn scroll_to(passage: Passage) { Window.scroll_into_view("paragraph-{passage.paragraph}") }

// Just the draft's paragraph at that position.
pub view ChoosableParagraph(chooser: word_chooser, at: Size, on.confirm) {
  <DragArea chooser={chooser}>
    <p class="excerpt">
      <Words
        paragraph={chooser.draft[at]}
        at={at}
        marks={[]}
        is_long={has_many_words([chooser.draft[at]])}
        chooser={chooser}
        on.confirm={on.confirm()}
      />
    </p>
  </DragArea>
}

// Each call of a listener costs a search of the whole page, so if every paragraph listened for
// drags, a click could take seconds.
view DragArea(chooser: word_chooser, children: view()) {
  fn follow_drags(area: HTMLElement) {
    document.on_selectionchange(_ => {
      if chooser.can_choose and drag_in(area) is some(Drag { paragraph, from, to }) {
        chooser.drag(paragraph, from, to)
      }
    })
  }

  <div on.mount={follow_drags(element)}>children()</div>
}

// `at` is the paragraph's position in the draft, and `marks` are its passages to underline.
// In a text that `is_long`, words get elements of their own only once a pointer has come to them.
view Words(
  paragraph: Paragraph,
  at: Size,
  marks: [Passage],
  is_long: Bool,
  chooser: word_chooser,
  on.confirm,
) {
  // The words read this, so that they aren't drawn again for a choice in another paragraph.
  live chosen_here = if chooser.chosen?.paragraph == at { chooser.chosen } else { none }
  var reached = Set<Size>()
  live pieces = pieces_of(
    at,
    paragraph.words.size,
    if @chosen_here is some(it) { marks + [it] } else { marks },
    stretch => not is_long or @reached.has(stretch),
  )

  fn take_apart(word: Size) {
    if is_long and chooser.can_choose { @reached.add(stretch_of(word)) }
  }

  fn click(word: Size) {
    // A drag inside one word ends with a click, which mustn't undo it.
    if chooser.can_choose and document.get_selection()?.is_collapsed != false {
      chooser.click(at, word)
    }
  }

  fn press(event: KeyEvent) {
    if event.alt or event.meta { return }
    match event.key {
      "ArrowRight" => chooser.press_arrow(at, 1, event.shift)
      "ArrowLeft" => chooser.press_arrow(at, -1, event.shift)
      "Enter" if chooser.chosen is not none => on.confirm()
      else => return
    }

    event.prevent_default()
  }

  // A click comes to the paragraph, and not to a word, if its own press took the words apart.
  // allow(a11y): The arrow keys choose words too.
  <span
    class="words"
    class.choosable={chooser.can_choose}
    role="group"
    aria-label={paragraph.label()}
    tabindex={if chooser.can_choose { 0 }}
    data-paragraph={at}
    on.keydown={press(event)}
    on.pointerenter={take_apart(0)}
    on.click={
      if is_long and event.target_is_self and word_under(event) is some(word) { click(word) }
    }
  >
    for piece in @pieces key piece.start {
      first = piece.start
      is_word = piece.end == first + 1
      if first > 0 {
        <span
          class.marked={marks.any(it => spans_gap(it, at, first))}
          class.chosen={@chosen_here is some(it) and spans_gap(it, at, first)}
        >
          " "
        </span>
      }
      <span
        role="presentation"
        class.word={is_word}
        class.marked={marks.any(it => it.has(at, first))}
        class.chosen={@chosen_here?.has(at, first) == true}
        data-word={if is_word { first }}
        on.pointerover={take_apart(first)}
        on.click={if is_word { click(first) }}
      >
        {paragraph.words[first..piece.end].join(" ")}
      </span>
    }
  </span>
}

fn spans_gap(passage: Passage, paragraph: Size, next_word: Size) -> Bool {
  passage.has(paragraph, next_word - 1) and passage.has(paragraph, next_word)
}
