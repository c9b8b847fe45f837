// Goes around each screen about one meeting.
import icons { Icon }
import router
import ../../share/dates { long_date }
import ../../share/tidying { plain }
import ../../src/account
import ../../src/meeting { Phase }
import ../../src/minutes
import ./dates_form { DatesForm }
import ./layout { WidePage }
import ./phases { MeetingTitle, PhaseBadge, what_next }

pub view MeetingPage(id: Text, children: view()) at "/minutes/{id}" in WidePage {
  live summary = await Server.minutes.summary(id)
  live viewer = await Server.account.viewer()
  live is_clerk = @viewer?.is_clerk == true
  var is_rescheduling = false

  <title>"{plain(@summary.occasion.body)}, {long_date(@summary.occasion.held_on)}"</title>
  <header class="screen-only">
    <hgroup>
      <h1><MeetingTitle occasion={@summary.occasion}/></h1>
      <p><PhaseBadge phase={@summary.phase}/>" {what_next(@summary)}"</p>
    </hgroup>
    if @is_clerk and @summary.phase is not :approved {
      <button class="ghost" on.click={@is_rescheduling = true}>
        <Icon name={icons.calendar}/>"Change dates"
      </button>
    }
    <button class="ghost wide-only" on.click={Window.print()}>
      <Icon name={icons.printer}/>"Print"
    </button>
  </header>
  <nav class="papers" aria-label="This meeting’s papers">
    for section in sections(@summary.phase, @is_clerk) {
      <SectionLink id={id} section={section}/>
    }
  </nav>
  children()
  if @is_rescheduling {
    <DatesForm meeting={@summary} on.close={@is_rescheduling = false}/>
  }
}

table Section | title: Str         | is_private: Bool {
  draft       | "Draft minutes"    | false
  review      | "Review"           | true
  issue       | "Amendment sheet"  | true
  sheet       | "Amendment sheet"  | false
  votes       | "Votes"            | true
  approved    | "Approved minutes" | false
}

table sections(phase: Phase, is_clerk: Bool) -> List<Section> {
  :open or :with_the_clerk     | true  => [:draft, :review, :issue]
  :issued or :awaiting_results | true  => [:draft, :review, :sheet, :votes]
  :approved                    | true  => [:draft, :review, :sheet, :approved]
  :approved                    | false => [:draft, :sheet, :approved]
  _                            | false => [:draft, :sheet]
}

view SectionLink(id: Text, section: Section) {
  live address: Href = if section is :draft {
    "/minutes/{id}"
  } else {
    "/minutes/{id}/{section.name}"
  }

  live is_current = (router.segments().get(2) else "draft") == section.name

  <a href={@address} aria-current={if @is_current { "page" }}>
    if section.is_private { <Icon name={icons.lock}/> }
    {section.title}
  </a>
}
