// Amendments that councillors move at the meeting itself.
import ./sheet { Amendment }
import ./votes { Vote }

pub data Movers { mover: Text, seconder: Text }

pub data FloorVote { vote: Vote, movers: Movers }

// Its number and its rivals' numbers run on from the sheet's, so show them with `label_of`.
pub data FloorAmendment { amendment: Amendment, movers: Movers }

// After a sheet of two, the third amendment is called F1.
pub fn label_of(number: Int, sheet_size: Int) -> Text {
  if number <= sheet_size { "{number}" } else { "F{number - sheet_size}" }
}

expect [1, 2, 3, 4].map(number => label_of(number, 2)).join(" ") == "1 2 F1 F2"
expect label_of(1, 0) == "F1"
