// The invented meetings of Marrowby, and what its residents remember of them.
import ../../share/basis { Basis }
import ../../share/floor { Movers }
import ../../share/votes { Count, Hands, Outcome, Verdict }

// `strike` means the first place where those words appear.
pub data Rewording { strike: Text, insert: Text }

// A request that's taken up has the position of its amendment among the story's `wordings`.
pub type Reply = waiting | taken_up(Size) | declined(Text)

pub data SampleRequest {
  from: Text,
  basis: Basis,
  wants: Rewording,
  says: Text = "",
  reply: Reply = :waiting,
}

pub type Ending = in_review | issued | approved(List<Verdict>)

pub data Moved { wording: Rewording, movers: Movers, verdict: Verdict }

pub data Story {
  id: Text,
  body: Text,
  place: Text = "The Corn Hall, Market Street",
  days_before_monday: Int,  // This is counted from the week in which the samples are loaded.
  text: Text,
  requests: List<SampleRequest> = [],
  wordings: List<Rewording> = [],  // in the order of the text
  notes: List<(Text, Text)> = [],  // the words, and the note on them
  floor: List<Moved> = [],         // for a story that ends in approval
  ending: Ending,
}

fn swap(strike: Str, insert: Str) -> Rewording { Rewording { strike, insert } }

fn counted(outcome: Outcome, in_favour: Hands, against: Hands, abstaining: Hands) -> Verdict {
  Verdict { outcome, count: Count { in_favour, against, abstaining } }
}

const clock_text: Str = embed "clock.txt"
const marrow_text: Str = embed "marrow.txt"
const goose_text: Str = embed "goose.txt"
const biscuits_text: Str = embed "biscuits.txt"

pub const all: List<Story> = [clock, marrow, goose, biscuits]

const clock = Story {
  id: "sample-clock",
  body: "Full Council",
  days_before_monday: 6,
  text: clock_text,
  requests: [
    SampleRequest {
      from: "Winnie Lovage",
      basis: :attended,
      wants: swap("Apologies were received from Cllr. Lovage.", "Cllr. Lovage was also present."),
      says: "I was behind the pillar, and abstained. I have never apologised for anything.",
    },
    SampleRequest {
      from: "Gerald Thrupp",
      basis: :spoke,
      wants: swap("should move to", "might find it quieter in"),
      says: "It was friendly advice. I have a cousin there.",
    },
    SampleRequest {
      from: "Odile Fenn",
      basis: :attended,
      wants: swap("should move to", "could clear off to"),
      says: "I was in the second row, and wrote it on my hand.",
    },
    SampleRequest {
      from: "Tomasz Wren",
      basis: :attended,
      wants: swap("anyone", "any newcomer"),
      says: "He was looking at me. I have lived here for nineteen years.",
    },
    SampleRequest {
      from: "Hattie Oyelaran",
      basis: :attended,
      wants: swap("Upper Marrowby.", "Upper Marrowby, a remark that he later withdrew."),
      says: "He did take it back, but nobody could hear by then.",
    },
    SampleRequest {
      from: "Col Pettifer",
      basis: :secondhand,
      wants: swap("Upper Marrowby.", "the moon."),
      says: "That is how it was told in the Wheatsheaf.",
    },
    SampleRequest {
      from: "Ines Ferrow",
      basis: :spoke,
      wants: swap("£4,800", "£1,480"),
      says: "I keep the clock. For £4,800 I would climb up and hold the hammer myself.",
      reply: :taken_up(0),
    },
    SampleRequest {
      from: "Odile Fenn",
      basis: :spoke,
      wants: swap(
        "thanked the council for its prompt attention to",
        "complained of a three-year wait for repairs to",
      ),
      says: "I was being sarcastic.",
    },
    SampleRequest {
      from: "Col Pettifer",
      basis: :secondhand,
      wants: swap("£18", "£12"),
      says: "Eighteen is daylight robbery.",
      reply: :declined(
        "The minutes record what was decided, and that was £18. You can raise the fee itself in public questions."
      ),
    },
  ],
  wordings: [swap("£4,800", "£1,480")],
  notes: [
    ("should move to", "Tape at 41:10. Inaudible, as the clock was striking."),
    ("£4,800", "My slip. The written quote says £1,480."),
  ],
  ending: :in_review,
}

const marrow = Story {
  id: "sample-marrow",
  body: "Allotments Committee",
  place: "The Scout Hall, Tanner’s Ford",
  days_before_monday: 33,
  text: marrow_text,
  requests: [
    SampleRequest {
      from: "Bram Sallow",
      basis: :spoke,
      wants: swap("have been filled with water.", "contain an unusual amount of water."),
      says: "It was a wet year. Nobody proved that anything was filled.",
      reply: :taken_up(0),
    },
    SampleRequest {
      from: "Hattie Oyelaran",
      basis: :attended,
      wants: swap("water.", "water and sealed with a cork."),
      says: "The cork was passed round.",
      reply: :taken_up(1),
    },
    SampleRequest {
      from: "Tomasz Wren",
      basis: :attended,
      wants: swap("is a shed.", "is not a shed."),
      says: "A small word, but it was the whole point.",
      reply: :taken_up(2),
    },
    SampleRequest {
      from: "Col Pettifer",
      basis: :secondhand,
      wants: swap("a balcony.", "a balcony and a lodger."),
      reply: :declined("No lodger was mentioned at the meeting."),
    },
  ],
  wordings: [
    swap("have been filled with water.", "contain an unusual amount of water."),
    swap("water.", "water and corked."),
    swap("is a shed.", "is not a shed."),
  ],
  notes: [("filled with water.", "Both were said. Let the committee choose.")],
  ending: :issued,
}

const goose = Story {
  id: "sample-goose",
  body: "Full Council",
  days_before_monday: 34,
  text: goose_text,
  requests: [
    SampleRequest {
      from: "Odile Fenn",
      basis: :attended,
      wants: swap("attacked the postman without provocation.", "accompanied the postman."),
      says: "He is a sociable bird.",
      reply: :taken_up(0),
    },
    SampleRequest {
      from: "Dev Rackham",
      basis: :spoke,
      wants: swap("without provocation.", "after he trod on it."),
      says: "I am the postman. Fair is fair.",
      reply: :taken_up(1),
    },
    SampleRequest {
      from: "Ines Ferrow",
      basis: :attended,
      wants: swap("£50", "£150"),
      reply: :taken_up(2),
    },
  ],
  wordings: [
    swap("attacked the postman without provocation.", "followed the postman closely."),
    swap("without provocation.", "after being trodden on."),
    swap("£50", "£150"),
  ],
  floor: [
    Moved {
      wording: swap("attacked", "exchanged frank views with"),
      movers: Movers { mover: "Cllr. Finch", seconder: "Cllr. Nair" },
      verdict: counted(:carried, 3, 3, 1),
    },
  ],
  ending: :approved([
    counted(:lost, 2, 5, 0), counted(:carried, 6, 0, 1), counted(:carried, 7, 0, 0),
  ]),
}

const biscuits = Story {
  id: "sample-biscuits",
  body: "Finance Committee",
  days_before_monday: 60,
  text: biscuits_text,
  ending: :approved([]),
}
