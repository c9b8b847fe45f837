// The published draft, where anyone may read it and a resident chooses the words to correct.
import ../../share/dates { long_date }
import ../../share/paragraphs { Passage }
import ../../src/account
import ../../src/meeting { Phase }
import ../../src/minutes
import ../../src/requests
import ./book { Paper }
import ./choice_bar { ChoiceBar }
import ./choosable { ChoosableDraft }
import ./chooser { word_chooser }
import ./layout { offer_sign_in }
import ./meeting_page { MeetingPage }
import ./own_requests { MarginRequest }
import ./request_form { RequestForm }

view MinutesScreen(id: Text) at "/minutes/{id}" in MeetingPage {
  live record = await Server.minutes.record(id)
  live mine = await Server.requests.mine_on(id)
  live viewer = await Server.account.viewer()
  live summary = await Server.minutes.summary(id)
  live chooser = word_chooser(@record.draft, is_open: @summary.phase is :open)
  var asking_about: Passage? = none

  fn propose() {
    if @viewer is none { offer_sign_in() } else { @asking_about = @chooser.chosen }
  }

  <div class="toolbar">
    <p>{advice(@summary.phase)}</p>
    if @summary.phase is :approved {
      <a class="button primary" href="/minutes/{id}/approved">"Read the approved minutes"</a>
    }
  </div>
  <Paper kind="Draft minutes" occasion={@record.occasion} has_margin={not @mine.is_empty()}>
    if @record.published_on is some(day) {
      <p class="dateline">"This draft was published on {long_date(day)}."</p>
    }
    <ChoosableDraft chooser={@chooser} marked={@mine.map(it => it.passage)} on.confirm={propose()}>
      view notes(at) {
        for request in @mine if request.passage.paragraph == at {
          <MarginRequest request={request}/>
        }
      }
    </ChoosableDraft>
  </Paper>
  if @asking_about is some(passage) {
    <RequestForm
      meeting_id={id}
      draft={@record.draft}
      passage={passage}
      on.close={@asking_about = none}
      on.sent={
        @asking_about = none
        @chooser.supply(none)
      }
    />
  }
  <ChoiceBar chooser={@chooser}>
    <button class="primary" on.click={propose()}>
      if @viewer is none { "Sign in to correct this" } else { "Propose a correction" }
    </button>
  </ChoiceBar>
}

table advice(phase: Phase) -> Str {
  :open                        => "Is something wrong? Drag across the words, or tap the first and the last. Shift and the arrow keys work too."
  :with_the_clerk              => "The last day for requests has passed. The clerk is considering those she has."
  :issued or :awaiting_results => "The amendment sheet is out, so no more requests are being taken."
  :approved                    => "This is the draft as it was published. The approved minutes replace it."
}
