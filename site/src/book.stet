// Sets minutes as a printed page, which may have notes in its margin.
import ../../share/dates { weekday_date }
import ../../share/paragraphs { Paragraph }
import ../../share/town
import ../../src/meeting { Occasion }
import ./long_minutes { has_many_paragraphs, paragraphs_in_a_section }
import ./names { Name }

// `kind` is what the paper is, such as "Draft minutes".
pub view Paper(kind: Str, occasion: Occasion, has_margin: Bool = false, children: view()) {
  <article class="paper" class.with-margin={has_margin}>
    <div class="title-block">
      <p class="council">{town.council}</p>
      <h2>{kind}</h2>
      <p>
        <Name text={occasion.body}/>
        ", {weekday_date(occasion.held_on)} {occasion.held_on.year}"
        <br/>
        <Name text={occasion.place}/>
      </p>
    </div>
    children()
  </article>
}

// One heading or numbered paragraph. `children` draws its words.
pub view Entry(paragraph: Paragraph, children: view()) {
  if paragraph.is_heading() {
    <h3 class="entry"><span class="entry-number">"{paragraph.item} "</span>children()</h3>
  } else {
    <p class="entry">
      <span class="entry-number">"{paragraph.item}.{paragraph.number} "</span>
      children()
    </p>
  }
}

// An entry and the notes that go beside it. On a narrow screen they go under it.
pub view Annotated(has_notes: Bool, margin: view(), children: view(), ...div) {
  <div class="text" class.noted={has_notes} ...>children()</div>
  if has_notes { <aside class="margin">margin()</aside> }
}

// Draws each paragraph, with its position. When there are many they go in sections, and the browser
// skips the work for those that are out of sight, though they can still be searched and printed.
pub view Paragraphs(paragraphs: [Paragraph], entry: view(Size, Paragraph)) {
  live has_sections = has_many_paragraphs(paragraphs)
  live section_size = if @has_sections { paragraphs_in_a_section } else { max(paragraphs.size, 1) }

  for first in 0..paragraphs.size by @section_size key first {
    <div class.section={@has_sections}>
      for at in first..min(first + @section_size, paragraphs.size) key at {
        entry(at, paragraphs[at])
      }
    </div>
  }
}

pub view PlainText(paragraphs: [Paragraph]) {
  <Paragraphs paragraphs={paragraphs}>
    view entry(_, paragraph) {
      <Entry paragraph={paragraph}><PlainWords paragraph={paragraph}/></Entry>
    }
  </Paragraphs>
}

pub view PlainWords(paragraph: Paragraph) {
  if paragraph.words.is_empty() {
    <i class="muted">"[Struck out]"</i>
  } else {
    {paragraph.words.join(" ")}
  }
}
