// The clerk's private copy of the draft, with requests gathered beside the sentences they dispute.
import ../../share/paragraphs { Paragraph, Passage }
import ../../share/quoting { quote }
import ../../src/minutes
import ../../src/review { Margin, Memory }
import ./badges { BasisBadge, RulingBadge }
import ./book { Paper }
import ./choice_bar { ChoiceBar }
import ./choosable { ChoosableDraft }
import ./chooser { word_chooser }
import ./gathering { disputed_sentences, gathered_at, passages_in, unsettled }
import ./meeting_page { MeetingPage }
import ./names { Name, SenderAddress }
import ./redline { ShortRedline }
import ./settle_dialog { SettleDialog }

data Settling { passage: Passage, strike: Passage }

view ReviewScreen(id: Text) at "/minutes/{id}/review" in MeetingPage {
  live record = await Server.minutes.record(id)
  live margin = await Server.review.margin(id)
  live marked = passages_in(@margin)
  live disputes = disputed_sentences(@record.draft, @marked)
  live is_in_review = @record.sheet is none
  live chooser = word_chooser(@record.draft, is_open: @is_in_review)
  var settling: Settling? = none

  fn settle(sentences: Passage) {
    strike = unsettled(gathered_at(@margin, sentences)).first()?.change.passage else sentences
    @settling = Settling { passage: sentences, strike }
    @chooser.supply(none)
  }

  fn correct() {
    @settling = @chooser.chosen.map(passage => Settling { passage, strike: passage })
    @chooser.supply(none)
  }

  <div class="toolbar">
    <Progress margin={@margin}/>
    if @disputes.first_where(it => not unsettled(gathered_at(@margin, it)).is_empty())
        is some(next) {
      <button on.click={settle(next)}>"Settle the next passage"</button>
    } else if @is_in_review {
      <a class="button primary" href="/minutes/{id}/issue">"Preview the sheet"</a>
    } else {
      <span class="muted">"These rulings went out with the sheet."</span>
    }
  </div>
  <Paper kind="The clerk’s copy" occasion={@record.occasion} has_margin>
    <ChoosableDraft chooser={@chooser} marked={@marked} on.confirm={correct()}>
      view notes(at) {
        for sentences in @disputes.filter(it => it.paragraph == at) key sentences.start {
          <Dispute
            draft={@record.draft}
            sentences={sentences}
            gathered={gathered_at(@margin, sentences)}
            on.open={settle(sentences)}
          />
        }
      }
    </ChoosableDraft>
  </Paper>
  if @settling is some(Settling { passage, strike }) {
    <SettleDialog
      record={@record}
      margin={@margin}
      passage={passage}
      strike={strike}
      on.close={@settling = none}
    />
  }
  <ChoiceBar chooser={@chooser}>
    <button class="primary" on.click={correct()}>"Correct or annotate"</button>
  </ChoiceBar>
}

view Progress(margin: Margin) {
  live total = margin.memories.size
  live settled = @total - unsettled(margin).size

  <div class="row tally">
    if @total == 0 {
      <p>"Nobody has asked for a correction."</p>
    } else {
      <progress aria-label="Requests settled" value={@settled} max={@total}></progress>
      <p>"{@settled} of {@total.with_noun("request", "requests")} settled"</p>
    }
    <p class="muted">
      "{margin.recommended.size.with_noun("amendment", "amendments")} recommended"
    </p>
  </div>
}

view Dispute(draft: [Paragraph], sentences: Passage, gathered: Margin, on.open) {
  live is_settled = unsettled(gathered).is_empty()
  live verb = if @is_settled { "Open" } else { "Settle" }
  live opening = draft[sentences.paragraph].words[
    sentences.start..min(sentences.end, sentences.start + 3)
  ].join(" ")

  <div class="margin-note" class.settled={@is_settled}>
    <div class="row">
      <p class="eyebrow">
        match gathered.memories.size {
          0 => "Your own"
          1 => "One memory"
          else => "{gathered.memories.size} memories"
        }
      </p>
      <button
        class="small end"
        class.primary={not @is_settled}
        aria-label="{@verb} “{@opening}…”"
        on.click={on.open()}
      >
        {@verb}
      </button>
    </div>
    for memory in gathered.memories { <MarginMemory draft={draft} memory={memory}/> }
    for wording in gathered.recommended {
      <div class="recommended">
        <p class="eyebrow">"You recommend"</p>
        <ShortRedline quote={quote(draft, wording.change)}/>
      </div>
    }
    for note in gathered.notes { <p class="note-text">{note.text}</p> }
  </div>
}

view MarginMemory(draft: [Paragraph], memory: Memory) {
  <div class="memory">
    <div class="row">
      <strong class="name"><Name text={memory.name}/></strong>
      <BasisBadge basis={memory.basis}/>
      <RulingBadge ruling={memory.ruling}/>
    </div>
    <SenderAddress address={memory.address}/>
    <ShortRedline quote={quote(draft, memory.change)}/>
  </div>
}
