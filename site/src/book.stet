// Sets minutes as a printed page, which may have notes in its margin.
import ../../share/paragraphs { Paragraph }
import ../../share/town
import ../../src/meeting { Occasion }
import ./dates { weekday_date }

// `kind` is what the paper is, such as "Draft minutes".
pub view Paper(kind: Str, occasion: Occasion, children: view(), ...article) {
  <article class="paper" ...>
    <div class="title-block">
      <p class="council">{town.council}</p>
      <h2>{kind}</h2>
      <p>
        "{occasion.body}, {weekday_date(occasion.held_on)} {occasion.held_on.year}"
        <br/>
        {occasion.place}
      </p>
    </div>
    children()
  </article>
}

// One heading or numbered paragraph. `children` draws its words.
pub view Entry(paragraph: Paragraph, children: view()) {
  if paragraph.is_heading() {
    <h3 class="entry"><span class="entry-number">"{paragraph.item} "</span>children()</h3>
  } else {
    <p class="entry">
      <span class="entry-number">"{paragraph.item}.{paragraph.number} "</span>
      children()
    </p>
  }
}

pub view PlainText(paragraphs: [Paragraph]) {
  for at, paragraph in paragraphs key at {
    <Entry paragraph={paragraph}>{paragraph.words.join(" ")}</Entry>
  }
}
