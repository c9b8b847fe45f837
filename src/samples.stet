// Loads the sample meetings into a server that has published nothing.
import calls
import time { Date }
import server/backend { Staff, Tx }
import server/private_rows { Private }
import ../share/amending { Change }
import ../share/manuscript { paragraphs_of }
import ../share/paragraphs { Paragraph, Passage, words_in }
import ../share/tally { FloorEntry, SavedTally, Tally }
import ../share/votes { Verdict }
import ./access
import ./approval { approved }
import ./calendar
import ./correction { Decision, Note, Request, Ruling }
import ./marrowby/stories { Moved, Rewording, SampleRequest, Story }
import ./meeting { Meeting, Occasion, Timetable }
import ./settling
import ./soundness { is_sound }
import ./state { Key, State, sample_prefix }
import ./terms { fits, is_recommended, record_is_clash_free, wording_at }

export mutation load(clerk: Staff, edit db: State, edit tx: Tx) {
  if db.meetings.size() > 0 {
    fail calls.invalid("The samples can only be loaded before any minutes are published.")
  }

  monday = calendar.today(tx.now).monday()
  for story in stories.all {
    invariant adds_only_invented_requests(old db, db)
    invariant if is_sound(old db) { is_sound(db) }
    invariant every id: Text {
      if db.meetings.row(id) is some(it) { is_plausible(it) }
    }

    add_story(edit db, clerk, story, monday, tx.now)
  }

  // The proof of the rules doesn't read the stories, so it relies on this.
  if db.meetings.all().keys().any(id => db.is_past_review(id) and db.count_unsettled(id) != 0) {
    panic("a story with a sheet answers every request")
  }
}

spec fn adds_only_invented_requests(before: State, after: State) -> Bool {
  every key: Key {
    identical(after.requests.row(key), before.requests.row(key))
      or (before.requests.row(key) is none
        and after.requests.row(key) is some(added)
        and added.owner.starts_with(sample_prefix))
  }
}

spec fn is_plausible(meeting: Meeting) -> Bool {
  record_is_clash_free(meeting.stage, meeting.floor)
    and (meeting.stage is :approved(_) or meeting.floor.is_empty())
    and meeting.published_on is some(day)
    and day <= meeting.timetable.closes_on
    and day <= meeting.timetable.vote_on
}

// A story goes through the same stages as real minutes, so the rows are sound after every step.
fn add_story(edit db: State, clerk: Staff, story: Story, monday: Date, now: Moment) {
  claim adds_only_invented_requests(old db, db)
  claim if is_sound(old db) { is_sound(db) }
  claim db.meetings.differs_only_at(old db.meetings, story.id)
  claim db.meetings.row(story.id) is some(it) and is_plausible(it)
  claim identical(db.tallies, old db.tallies)

  meeting = meeting_of(story, monday)
  db.meetings.insert(story.id, meeting)
  changes = story.wordings.map(it => change_of(meeting.draft, it))
  add_wordings(edit db, clerk, story.id, changes)
  add_private_rows(edit db, story, meeting.draft, changes, now)

  if story.ending is :in_review { return }

  var with_sheet = Meeting { ..meeting, stage: :issued(changes), editions: 1 }
  with_sheet.log(:issued, days_after(meeting.timetable.closes_on, 1))
  if story.ending is :approved(verdicts) {
    saved = tally_of(meeting.draft, verdicts, story.floor)
    with_sheet = approved(with_sheet, Tally(with_sheet.editions, changes, saved))
  }

  db.meetings.put(story.id, with_sheet)
}

fn tally_of(draft: [Paragraph], verdicts: [Verdict], floor: [Moved]) -> SavedTally {
  claim every entry in result.floor { entry.change.passage.lies_in(draft) }

  var by_position = Map<Int, Verdict>()
  for at, verdict in verdicts { by_position[at] = verdict }
  SavedTally {
    verdicts: by_position,
    floor: floor.map(it => FloorEntry {
      id: it.wording.strike,
      change: change_of(draft, it.wording),
      movers: it.movers,
      verdict: it.verdict,
    }),
  }
}

fn meeting_of(story: Story, monday: Date) -> Meeting {
  claim is_plausible(result) and result.stage is :in_review

  held_on = days_after(monday, -story.days_before_monday)
  Meeting {
    occasion: Occasion { body: story.body, place: story.place, held_on },
    timetable: Timetable { closes_on: days_after(held_on, 24), vote_on: days_after(held_on, 28) },
    draft: draft_of(story),
    published_on: days_after(held_on, 1),
  }
}

fn add_wordings(edit db: State, clerk: Staff, id: Text, changes: [Change]) {
  proved require db.meetings.row(id)?.stage is some(:in_review)
  proved require every change in changes { fits(db, id, change.passage) }
  claim identical(db, State { ..old db, recommendations: db.recommendations })
  claim if is_sound(old db) { is_sound(db) }
  claim every change in changes { is_recommended(db, id, change) }
  claim every key: Key {
    if wording_at(db, key) is some(change) {
      wording_at(old db, key) == some(change) or changes.has(change)
    }
  }

  for at, change in changes { settling.add_wording(edit db, clerk, (id, "{at}"), change) }
}

fn add_private_rows(
  edit db: State,
  story: Story,
  draft: [Paragraph],
  changes: [Change],
  now: Moment,
) {
  proved require db.meetings.row(story.id) is some(meeting)
    and meeting.draft == draft
    and meeting.stage is :in_review
  proved require every change in changes { is_recommended(db, story.id, change) }
  claim adds_only_invented_requests(old db, db)
  claim identical(db.meetings, old db.meetings)
    and identical(db.recommendations, old db.recommendations)
    and identical(db.tallies, old db.tallies)
  claim if is_sound(old db) { is_sound(db) }

  for at, sample in story.requests {
    invariant adds_only_invented_requests(old db, db)
    invariant identical(db.meetings, old db.meetings)
      and identical(db.recommendations, old db.recommendations)
      and identical(db.tallies, old db.tallies)
    invariant if is_sound(old db) { is_sound(db) }

    add_request(edit db, draft, changes, (story.id, "{at}"), sample, now)
  }

  for at, (words, text) in story.notes {
    invariant if is_sound(old db) { is_sound(db) }

    note = Note { passage: passage_of(draft, words), text }
    db.notes.insert((story.id, "{at}"), access.for_the_clerk(note))
  }
}

fn add_request(
  edit db: State,
  draft: [Paragraph],
  changes: [Change],
  key: Key,
  sample: SampleRequest,
  now: Moment,
) {
  sender = sample_prefix + sample.from
  change = change_of(draft, sample.wants)
  request = Request { change, basis: sample.basis, explanation: sample.says, sent_at: now }
  db.names.put(sender, sample.from)
  db.requests.insert(key, Private(sender, request))

  ruling: Ruling = match sample.reply {
    :waiting => return
    :taken_up(at) => :taken_up(changes[at])
    :declined(reason) => :declined(reason)
  }

  db.decisions.insert(key, Private(sender, Decision { ruling }))
}

fn draft_of(story: Story) -> List<Paragraph> {
  paragraphs_of(story.text) catch _ { panic("a story's items are numbered in order") }
}

fn change_of(draft: [Paragraph], rewording: Rewording) -> Change {
  Change { passage: passage_of(draft, rewording.strike), insert: words_in(rewording.insert) }
}

fn passage_of(draft: [Paragraph], text: Str) -> Passage {
  claim result.lies_in(draft)

  wanted = words_in(text)
  for paragraph in 0..draft.size {
    for start in 0..draft[paragraph].words.size {
      passage = Passage { paragraph, start, end: start + wanted.size }
      if passage.words(draft) == wanted { return passage }
    }
  }

  panic("a story quotes only its own words")
}

fn days_after(day: Date, count: Int) -> Date {
  day.plus_days(count) else panic("today is far from either end of the calendar")
}
