// One of the tally's lines, with what the votes screen says about it.
import ../../share/sheet { Amendment }
import ../../share/tally { Line }

// `label` is its number, such as "F1". A form keeps the one that it was opened on, though that
// number may since have gone to another amendment.
pub data Row { line: Line, amendment: Amendment, label: Text }
