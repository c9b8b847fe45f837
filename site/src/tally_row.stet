// One of the tally's lines, with what the votes screen says about it.
import ../../share/sheet { Amendment }
import ../../share/tally { Line, Tally }

// `label` is its number, such as "F1". A form keeps the one that it was opened on, though that
// number may since have gone to another amendment.
pub data Row { line: Line, amendment: Amendment, label: Text }

pub fn row_of(tally: Tally, amendment: Amendment) -> Row? {
  at = try Size.of(amendment.position())
  Row { line: try tally.lines.get(at), amendment, label: tally.label_at(at) }
}
