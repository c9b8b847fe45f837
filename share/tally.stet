// What the clerk has entered on the night of the vote. It's hers alone until approval.
import ./amending { Change }
import ./floor { Movers, label_of }
import ./votes { Verdict }

pub data FloorEntry { id: Text, change: Change, movers: Movers, verdict: Verdict? = none }

// `verdicts` are by position on the sheet, and `floor` is in the order of entry.
pub data SavedTally { verdicts: Map<Int, Verdict> = Map(), floor: List<FloorEntry> = [] }

// One amendment as the clerk's screen shows it. No other amendment ever has its id, and only one
// from the floor has movers.
pub data Line { id: Text, change: Change, movers: Movers? = none, verdict: Verdict? }

pub fn Line.is_carried(self) -> Bool { @verdict?.outcome is some(:carried) }

// All that an approval or a recall decides on. The sheet's lines come first, and then the floor's.
pub data Tally { edition: Int, sheet_size: Int = 0, lines: List<Line> = [] }

pub fn Tally.new(edition: Int, sheet: [Change], saved: SavedTally) -> Tally {
  lines = List.filled_by(sheet.size + saved.floor.size, at => {
    if at < sheet.size {
      return Line { id: "{edition}.{at + 1}", change: sheet[at], verdict: saved.verdicts.get(at) }
    }

    FloorEntry { id, change, movers, verdict } = saved.floor[at - sheet.size]
    Line { id, change, movers, verdict }
  })

  Tally { edition, sheet_size: sheet.size, lines }
}

pub fn Tally.label_at(self, at: Size) -> Text { label_of(at + 1, @sheet_size) }
