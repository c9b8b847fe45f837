// What the clerk has entered on the night of the vote. It's hers alone until approval.
import ./amending { Change }
import ./votes { Verdict }

// `verdicts` are by position on the sheet.
pub data SavedTally { verdicts: Map<Int, Verdict> = Map() }

// One amendment as the clerk's screen shows it. No other amendment ever has its id.
pub data Line { id: Text, change: Change, verdict: Verdict? }

pub fn Line.is_carried(self) -> Bool { @verdict?.outcome is some(:carried) }

// All that an approval or a recall decides on.
pub data Tally { edition: Int, lines: List<Line> }

pub fn Tally.new(edition: Int, sheet: [Change], saved: SavedTally) -> Tally {
  lines = List.filled_by(sheet.size, at => Line {
    id: "{edition}.{at + 1}",
    change: sheet[at],
    verdict: saved.verdicts.get(at),
  })

  Tally { edition, lines }
}
