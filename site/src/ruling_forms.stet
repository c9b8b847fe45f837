// The two ways to settle requests: recommend a wording, or decline with a reason.
import widgets/tabs
import widgets/toasts
import ../../share/paragraphs { Passage }
import ../../src/review { Memory }
import ../../src/settling
import ./choosable { ChoosableParagraph }
import ./chooser { word_chooser }
import ./name_warning { NameWarning, names_to_keep_from }
import ./wording_field { WordingField, focus_wording }

pub table Way | title: Str {
  recommend   | "Recommend a wording"
  decline     | "Decline"
}

// What the clerk has in mind, which is kept while she looks at the other way.
pub data Proposal { way: Way = :recommend, typed: Text? = none, reason: Text = "" }

// `memories` are all the requests about these minutes. `on.saved` is given the ids of those that
// were settled.
pub view RulingForms(
  meeting_id: Text,
  about: Passage,
  request_ids: List<Text>,
  memories: [Memory],
  chooser: word_chooser,
  edit proposal: Proposal,
  on.saved: List<Text>,
) {
  <tabs.Tabs
    id="ways"
    aria-label="Your ruling"
    items={Way.all}
    selected={@proposal.way}
    on.select={@proposal.way = value}
  >
    view label(way) { {way.title} }
  </tabs.Tabs>
  <tabs.Panel id="ways">
    match @proposal.way {
      :recommend => <RecommendForm
        meeting_id={meeting_id}
        about={about}
        request_ids={request_ids}
        names={memories.map(it => it.name)}
        chooser={chooser}
        typed={edit @proposal.typed}
        on.saved={on.saved(value)}
      />
      :decline => <DeclineForm
        meeting_id={meeting_id}
        about={about}
        request_ids={request_ids}
        names={names_to_keep_from(memories.filter(it => request_ids.has(it.id)), memories)}
        reason={edit @proposal.reason}
        on.saved={on.saved(value)}
      />
    }
  </tabs.Panel>
}

view RecommendForm(
  meeting_id: Text,
  about: Passage,
  request_ids: List<Text>,
  names: [Text],
  chooser: word_chooser,
  edit typed: Text?,
  on.saved: List<Text>,
) {
  // allow(unchecked-edit): It starts from saved words, but only ever adds a recommendation.
  <form
    key={about}
    on.submit={
      passage = chooser.chosen else return
      settled = request_ids
      await Server.settling.recommend(meeting_id, settled, passage, form)
      @typed = none
      chooser.supply(chooser.chosen)
      toasts.show("That wording will go on the sheet.", kind: :success)
      await on.saved(settled)
    }
  >
    <fieldset>
      <legend>"Select the words to strike"</legend>
      <ChoosableParagraph chooser={chooser} at={about.paragraph} on.confirm={focus_wording()}/>
    </fieldset>
    <WordingField chooser={chooser} typed={edit @typed}/>
    <NameWarning subject="This wording" text={@typed else ""} names={names}/>
    <button class="primary" disabled={chooser.chosen is none}>
      if request_ids.is_empty() {
        "Recommend as your own correction"
      } else {
        "Recommend for {request_ids.size.with_noun("request", "requests")}"
      }
    </button>
  </form>
}

view DeclineForm(
  meeting_id: Text,
  about: Passage,
  request_ids: List<Text>,
  names: [Text],
  edit reason: Text,
  on.saved: List<Text>,
) {
  // allow(unchecked-edit): The reason starts blank, and answers only requests that are waiting.
  <form
    key={about}
    on.submit={
      settled = request_ids
      await Server.settling.decline(meeting_id, settled, form)
      @reason = ""
      await on.saved(settled)
    }
  >
    <label>
      "Your reason"
      <textarea name="reason" aria-label="Your reason" value={edit @reason}></textarea>
      <small>
        "Everyone you’ve ticked will read this once the sheet is issued, so name nobody else."
      </small>
    </label>
    <NameWarning subject="This reason" text={@reason} names={names} audience={:another_resident}/>
    <button class="primary" disabled={request_ids.is_empty()}>
      if request_ids.is_empty() {
        "Tick a request to decline"
      } else {
        "Decline {request_ids.size.with_noun("request", "requests")}"
      }
    </button>
  </form>
}
