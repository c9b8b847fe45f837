// What the clerk has entered on the night of the vote. It's hers alone until approval.
import ./amending { Change }
import ./floor { Movers, label_of }
import ./votes { Verdict }

pub data FloorEntry { id: Text, change: Change, movers: Movers, verdict: Verdict? = none }

// `verdicts` are by position on the sheet, and `floor` is in the order of entry.
pub data SavedTally { verdicts: Map<Int, Verdict> = Map(), floor: List<FloorEntry> = [] }

// One amendment as the clerk's screen shows it. No other amendment ever has its id, and only one
// from the floor has movers.
pub data Line { id: Text, change: Change, movers: Movers? = none, verdict: Verdict? }

pub fn Line.is_carried(self) -> Bool { @verdict?.outcome is some(:carried) }

// All that an approval or a recall decides on. The sheet's lines come first, and then the floor's.
pub data Tally { edition: Int, sheet_size: Int = 0, lines: List<Line> = [] }

// It begins with that sheet's amendments as they were issued, and the rest are from the floor.
pub spec fn Tally.follows(self, edition: Int, sheet: [Change]) -> Bool {
  @edition == edition and @sheet_size == sheet.size <= @lines.size and every at, line in @lines {
    if at < sheet.size {
      line.id == id_on_sheet(edition, at) and line.change == sheet[at] and line.movers is none
    } else {
      line.movers is not none
    }
  }
}

// It has each saved result and floor amendment, in its place.
pub spec fn Tally.shows(self, saved: SavedTally) -> Bool {
  0 <= @sheet_size
    and @lines.size == @sheet_size + saved.floor.size
    and (every at in 0..@sheet_size { @lines[at].verdict == saved.verdicts.get(at) })
    and every at, entry in saved.floor { @lines[@sheet_size + at] == line_of(entry) }
}

fn id_on_sheet(edition: Int, at: Size) -> Text { "{edition}.{at + 1}" }

fn line_of(entry: FloorEntry) -> Line {
  FloorEntry { id, change, movers, verdict } = entry
  Line { id, change, movers, verdict }
}

pub fn Tally.new(edition: Int, sheet: [Change], saved: SavedTally) -> Tally {
  claim result.follows(edition, sheet) and result.shows(saved)

  lines = List.filled_by(sheet.size + saved.floor.size, at => if at < sheet.size {
    Line { id: id_on_sheet(edition, at), change: sheet[at], verdict: saved.verdicts.get(at) }
  } else {
    line_of(saved.floor[at - sheet.size])
  })

  Tally { edition, sheet_size: sheet.size, lines }
}

// The sheet's own amendments aren't saved here, so nothing in a tally can alter them.
pub fn Tally.to_save(self) -> SavedTally {
  claim @shows(result)

  var verdicts = Map<Int, Verdict>()
  for at, line in @lines[..@sheet_size] {
    if line.verdict is some(verdict) { verdicts[at] = verdict }
  }

  floor = @lines[@sheet_size..].map(line => FloorEntry {
    id: line.id,
    change: line.change,
    movers: line.movers else panic("the lines after the sheet's are from the floor"),
    verdict: line.verdict,
  })

  SavedTally { verdicts, floor }
}

pub fn Tally.label_at(self, at: Size) -> Text { label_of(at + 1, @sheet_size) }

// The positions of the amendments that have no result yet.
pub fn Tally.rest(self) -> List<Size> {
  claim every at in result { at < @lines.size }
  claim every at, line in @lines { result.has(at) == (line.verdict is none) }
  claim result.is_empty() == every line in @lines { line.verdict is not none }

  var found = List<Size>()
  for at, line in @lines {
    if line.verdict is none { found.push(at) }
  }

  found
}

// None of the rest touches the same words as another of them, or as one that has carried.
pub spec fn Tally.can_rest_carry(self) -> Bool {
  every at, line in @lines {
    every other, rival in @lines {
      if other != at and line.verdict is none and (rival.verdict is none or rival.is_carried()) {
        not line.change.passage.touches(rival.change.passage)
      }
    }
  }
}

// Tells the clerk which rivals stop the rest from being carried together, if any do.
pub fn Tally.rivalry_in_rest(self) -> Text? {
  claim (result is none) == @can_rest_carry()

  for at, line in @lines {
    if line.verdict is not none { continue }
    for other, rival in @lines {
      if other == at or not line.change.passage.touches(rival.change.passage) { continue }
      if rival.verdict is none {
        return "Amendments {@label_at(at)} and {@label_at(other)} touch the same words, so they can't both carry. Record their results first."
      }

      if rival.is_carried() {
        return "Amendment {@label_at(other)} has carried and touches the same words as {@label_at(at)}, so {@label_at(at)} can't carry. Record its result first."
      }
    }
  }

  none
}
