// Where the clerk weighs every memory of a sentence, and settles them together.
import calls
import form_state
import icons { Icon }
import widgets/dialog
import ../../share/amending { Change }
import ../../share/paragraphs { Passage }
import ../../share/quoting { quote, whole_sentences }
import ../../share/tidying { plain }
import ../../src/minutes { Record }
import ../../src/review { Margin, Memory, Recommended, ShownNote }
import ../../src/settling
import ./badges { BasisBadge, RulingBadge }
import ./chooser { word_chooser }
import ./form_dialog { FormDialog, may_close }
import ./gathering { gathered_at, unsettled }
import ./names { Name, SenderAddress }
import ./redline { Redline, ShortRedline }
import ./ruling_forms { Proposal, RulingForms }
import ./wording_field { focus_wording }

// The requests that touch `passage` start ticked, and the words of `strike` start chosen.
pub view SettleDialog(record: Record, margin: Margin, passage: Passage, strike: Passage, on.close) {
  live gathered = gathered_at(margin, whole_sentences(record.draft, passage))
  live waiting = unsettled(@gathered).map(it => it.id)

  // A request that arrives later starts unticked, so that it isn't answered unread.
  var ticked = Set.of(unsettled(gathered_at(margin, passage)).map(it => it.id))
  live chooser = word_chooser(record.draft, initial: strike)
  var proposal = Proposal {}
  live has_typing =
    @proposal.typed is not none or not @proposal.reason.is_blank() or form_state.is_dirty("note")

  fn adopt(change: Change) {
    @chooser.supply(change.passage)
    @proposal = Proposal { typed: change.insert.join(" "), reason: @proposal.reason }
    focus_wording()
  }

  <FormDialog
    aria-label="Settle this passage"
    class="settle-dialog"
    has_typing={@has_typing}
    on.close={await on.close()}
  >
    <header class="row">
      <h2 tabindex="-1" autofocus>{record.draft[passage.paragraph].label()}</h2>
      <button
        class="ghost icon end"
        aria-label="Close"
        on.click={if await may_close(@has_typing) { await on.close() }}
      >
        <Icon name={icons.x}/>
      </button>
    </header>
    <div class="halves">
      <div class="stack">
        for memory in @gathered.memories {
          <MemoryCard
            record={record}
            memory={memory}
            is_ticked={@ticked.has(memory.id)}
            on.tick={if value { @ticked.add(memory.id) } else { @ticked.swap_remove(memory.id) }}
            on.adopt={adopt(memory.change)}
          />
        }
        <Notes meeting_id={record.id} passage={passage} notes={@gathered.notes}/>
      </div>
      if record.sheet is none {
        <div class="stack deciding">
          for wording in @gathered.recommended {
            <RecommendedCard record={record} wording={wording} on.adopt={adopt(wording.change)}/>
          }
          <RulingForms
            meeting_id={record.id}
            about={passage}
            request_ids={@waiting.filter(id => @ticked.has(id))}
            memories={margin.memories}
            chooser={@chooser}
            proposal={edit @proposal}
            on.saved={if @waiting.all(id => value.has(id)) and not @has_typing { on.close() }}
          />
        </div>
      }
    </div>
  </FormDialog>
}

view MemoryCard(record: Record, memory: Memory, is_ticked: Bool, on.tick: Bool, on.adopt) {
  live decision = calls.deciding_on(memory)
  live address_id: HtmlName = "address-{memory.id}"

  <div class="memory-card">
    <div class="row">
      if memory.ruling is none {
        <label>
          <input
            type="checkbox"
            aria-describedby={@address_id}
            checked={is_ticked}
            on.change={on.tick(checked)}
          />
          <strong class="name"><Name text={memory.name}/></strong>
        </label>
        <BasisBadge basis={memory.basis}/>
        <button
          class="link end"
          aria-label="Use {plain(memory.name)}’s wording"
          aria-describedby={@address_id}
          on.click={on.adopt()}
        >
          "Use this wording"
        </button>
      } else {
        <strong class="name"><Name text={memory.name}/></strong>
        <BasisBadge basis={memory.basis}/>
        <RulingBadge ruling={memory.ruling}/>
        if record.sheet is none {
          <button
            class="link"
            aria-label="Reopen {plain(memory.name)}’s request"
            aria-describedby={@address_id}
            on.click={await Server.settling.reopen(record.id, @decision.seen)}
          >
            "Reopen"
          </button>
        }
      }
    </div>
    <SenderAddress address={memory.address} id={@address_id}/>
    <ShortRedline quote={quote(record.draft, memory.change)}/>
    if not memory.explanation.is_blank() { <p class="remark">{memory.explanation}</p> }
    if memory.ruling is some(:declined(reason)) {
      <p class="remark"><b>"Your reason: "</b>{reason}</p>
    }
  </div>
}

view RecommendedCard(record: Record, wording: Recommended, on.adopt) {
  live decision = calls.deciding_on(wording)

  <div class="recommended">
    <p class="eyebrow">"You recommend"</p>
    <Redline quote={quote(record.draft, wording.change)}/>
    <div class="row">
      <span class="remark">"Answers {wording.request_count.with_noun("request", "requests")}"</span>
      <button class="link end" on.click={on.adopt()}>"Use again"</button>
      <button class="link" on.click={await Server.settling.take_back(record.id, @decision.seen)}>
        "Take back"
      </button>
    </div>
  </div>
}

view Notes(meeting_id: Text, passage: Passage, notes: [ShownNote]) {
  fn remove(id: Text) {
    if await dialog.confirm("Delete this note?", accept: "Delete it", is_destructive: true) {
      await Server.settling.remove_note(meeting_id, id)
    }
  }

  for note in notes {
    <div class="note">
      <p class="note-text">{note.text}</p>
      <button
        class="ghost icon small"
        aria-label="Delete the note"
        on.click={await remove(note.id)}
      >
        <Icon name={icons.trash_2}/>
      </button>
    </div>
  }
  <form
    id="note"
    class="row"
    key={passage}
    on.submit={
      await Server.settling.add_note(meeting_id, passage, form)
      form.reset()
    }
  >
    <div>
      <input name="text" aria-label="Private note" placeholder="A private note" required/>
    </div>
    <button>"Add note"</button>
  </form>
}
