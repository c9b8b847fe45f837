// Loads the sample meetings into a server that has published nothing.
import calls
import time { Date }
import server/backend { Staff, Tx }
import server/private_rows { Private }
import ../share/amending { Change }
import ../share/manuscript { paragraphs_of }
import ../share/paragraphs { Paragraph, Passage, words_in }
import ./access
import ./approval { checked_votes }
import ./calendar
import ./correction { Decision, Note, Recommendation, Request, Ruling }
import ./marrowby/stories { Letter, Rewording, Story }
import ./meeting { Meeting, Occasion, Timetable }
import ./state { Key, State, sample_prefix }

export mutation load(_: Staff, edit db: State, edit tx: Tx) {
  if db.meetings.size() > 0 {
    fail calls.invalid("The samples can only be loaded before any minutes are published.")
  }

  monday = calendar.today(tx.now).monday()
  for story in stories.all {
    invariant adds_only_invented_requests(old db, db)

    db.meetings.insert(story.id, meeting_of(story, monday))
    spec earlier = db
    prove adds_only_invented_requests(old db, earlier)
    add_private_papers(edit db, story, tx.now)
    prove adds_only_invented_requests(earlier, db)
  }

  // The proof of the rules doesn't read the stories, so it relies on this.
  if db.meetings.all().keys().any(id => db.is_past_review(id) and db.count_unsettled(id) != 0) {
    panic("a story with a sheet answers every letter")
  }
}

spec fn adds_only_invented_requests(before: State, after: State) -> Bool {
  every key: Key {
    identical(after.requests.row(key), before.requests.row(key))
      or (before.requests.row(key) is none
        and after.requests.row(key) is some(added)
        and added.owner.starts_with(sample_prefix))
  }
}

fn meeting_of(story: Story, monday: Date) -> Meeting {
  draft = draft_of(story)
  changes = story.wordings.map(it => change_of(draft, it))
  held_on = days_after(monday, -story.days_before_monday)
  Meeting {
    occasion: Occasion { body: story.body, place: story.place, held_on },
    timetable: Timetable { closes_on: days_after(held_on, 24), vote_on: days_after(held_on, 28) },
    draft,
    editions: if story.ending is :in_review { 0 } else { 1 },
    stage: match story.ending {
      :in_review => :in_review
      :issued => :issued(changes)
      :approved(outcomes) => :approved(checked_votes(changes, outcomes))
    },
  }
}

fn add_private_papers(edit db: State, story: Story, now: Moment) {
  claim adds_only_invented_requests(old db, db)

  draft = draft_of(story)
  for at, letter in story.letters {
    invariant adds_only_invented_requests(old db, db)

    add_letter(edit db, story, (story.id, "{at}"), letter, now)
  }

  for at, wording in story.wordings {
    recommendation = Recommendation { change: change_of(draft, wording) }
    db.recommendations.insert((story.id, "{at}"), access.for_the_clerk(recommendation))
  }

  for at, (words, text) in story.notes {
    note = Note { passage: passage_of(draft, words), text }
    db.notes.insert((story.id, "{at}"), access.for_the_clerk(note))
  }
}

fn add_letter(edit db: State, story: Story, key: Key, letter: Letter, now: Moment) {
  draft = draft_of(story)
  sender = sample_prefix + letter.from
  change = change_of(draft, letter.wants)
  request = Request { change, basis: letter.basis, explanation: letter.says, sent_at: now }
  db.names.put(sender, letter.from)
  db.requests.insert(key, Private(sender, request))

  ruling: Ruling = match letter.reply {
    :waiting => return
    :taken_up(at) => :taken_up(change_of(draft, story.wordings[at]))
    :declined(reason) => :declined(reason)
  }

  db.decisions.insert(key, Private(sender, Decision { ruling }))
}

fn draft_of(story: Story) -> List<Paragraph> {
  paragraphs_of(story.text) catch _ { panic("a story's items are numbered in order") }
}

fn change_of(draft: [Paragraph], rewording: Rewording) -> Change {
  Change { passage: passage_of(draft, rewording.strike), insert: words_in(rewording.insert) }
}

fn passage_of(draft: [Paragraph], text: Str) -> Passage {
  wanted = words_in(text)
  for paragraph in 0..draft.size {
    for start in 0..draft[paragraph].words.size {
      passage = Passage { paragraph, start, end: start + wanted.size }
      if passage.words(draft) == wanted { return passage }
    }
  }

  panic("a story quotes only its own words")
}

fn days_after(day: Date, count: Int) -> Date {
  day.plus_days(count) else panic("today is far from either end of the calendar")
}
