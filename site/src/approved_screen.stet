// The approved minutes, with the amendments that made them in the margin if the reader asks.
import ../../share/dates { long_date }
import ../../share/floor { label_of }
import ../../share/paragraphs { Paragraph }
import ../../share/sheet { Amendment }
import ../../src/minutes
import ./book { Annotated, Entry, Paper, PlainWords }
import ./meeting_page { MeetingPage }
import ./redline { ShortRedline }

view ApprovedScreen(
  id: Text,
  edit changes: Bool = false,
) at "/minutes/{id}/approved" in MeetingPage {
  live record = await Server.minutes.record(id)

  if @record.approval is some(approval) and @record.sheet is some(sheet) {
    amendments = sheet.amendments + approval.floor.map(it => it.amendment)
    carried =
      amendments.filter(it => approval.verdicts.get(it.position())?.outcome is some(:carried))
    if not carried.is_empty() {
      <div class="toolbar">
        <label>
          <input type="checkbox" role="switch" checked={edit @changes}/>"Show what was amended"
        </label>
      </div>
    }
    <Paper kind="Approved minutes" occasion={@record.occasion} has_margin={@changes}>
      <AmendedText
        text={approval.text}
        shown={if @changes { carried } else { [] }}
        sheet_size={sheet.amendments.size}
      />
      <p class="colophon">
        "Approved on {long_date(@record.timetable.vote_on)} "
        if carried.is_empty() {
          "as drafted"
        } else {
          "with {carried.size.with_noun("amendment", "amendments")}"
        }
        ", and closed to change."
      </p>
    </Paper>
  } else {
    <p class="empty">"These minutes haven’t been approved yet."</p>
  }
}

view AmendedText(text: [Paragraph], shown: List<Amendment>, sheet_size: Int) {
  for at, paragraph in text key at {
    here = shown.filter(it => it.change.passage.paragraph == at).sorted_by(it => it.change.passage)
    <Annotated has_notes={not here.is_empty()}>
      <Entry paragraph={paragraph}><PlainWords paragraph={paragraph}/></Entry>
      view margin() {
        for amendment in here {
          <div class="margin-note">
            <p class="eyebrow">"Amendment {label_of(amendment.number, sheet_size)}"</p>
            <ShortRedline quote={amendment.quote}/>
          </div>
        }
      }
    </Annotated>
  }
}
