// The first screen, which lists every published set of minutes.
import fields
import time { Date }
import extra/data_table { DataTable }
import ../../share/dates { long_date }
import ../../share/town
import ../../src/account
import ../../src/minutes { Summary }
import ./layout { WidePage }
import ./names { Name }
import ./phases { PhaseBadge, what_next }

view Home() at "/" in WidePage {
  live meetings = await Server.minutes.list()
  live viewer = await Server.account.viewer()
  live current = @meetings.filter(it => it.phase is not :approved)
  live approved = @meetings.filter(it => it.phase is :approved)

  <title>"Minutes of {town.council}"</title>
  <div class="masthead">
    <h1>"Corrections to the Minutes"</h1>
    <p>
      "Not how you remember it? Select the words in the draft and tell the clerk, in private, what they should say. Councillors vote on her amendments at the next meeting."
    </p>
  </div>
  if @meetings.is_empty() {
    <div class="empty">
      <p>"No minutes have been published yet."</p>
      if @viewer?.is_clerk == true { <a class="button primary" href="/desk">"Go to your desk"</a> }
    </div>
  }
  if not @current.is_empty() {
    <div class="covers">
      for meeting in @current { <Cover meeting={meeting}/> }
    </div>
  }
  if not @approved.is_empty() {
    <section>
      <h2>"The minute book"</h2>
      <MinuteBook meetings={@approved}/>
    </section>
  }
}

view Cover(meeting: Summary) {
  <article class="cover">
    <PhaseBadge phase={meeting.phase}/>
    <h2><Name text={meeting.occasion.body}/></h2>
    <p class="held">{long_date(meeting.occasion.held_on)}</p>
    <p class="next">{what_next(meeting)}</p>
    match meeting.phase {
      :open => <a class="button primary" href="/minutes/{meeting.id}">
        "Read and correct the draft"
      </a>
      :with_the_clerk => <a class="button" href="/minutes/{meeting.id}">"Read the draft"</a>
      else => <a class="button" href="/minutes/{meeting.id}/sheet">"Read the amendment sheet"</a>
    }
  </article>
}

pub data Volume {
  id: Text,
  body: Text,
  held_on: Date,
  approved_on: Date,
  carried: Int,
  proposed: Int,
}

pub Volume is fields.Fields

view MinuteBook(meetings: [Summary]) {
  live volumes = meetings.map(it => Volume {
    id: it.id,
    body: it.occasion.body,
    held_on: it.occasion.held_on,
    approved_on: it.timetable.vote_on,
    carried: it.carried,
    proposed: it.amendments,
  })

  live columns = [
    data_table.column("body", "Meeting"),
    data_table.column("held_on", "Held"),
    data_table.column("approved_on", "Approved"),
    data_table.column("carried", "Amendments carried"),
  ]

  live table = data_table.table(@volumes, it => it.id, @columns, default_sort: "-held_on")

  <DataTable table={@table} label="Approved minutes">
    view cell(volume, field) {
      match field {
        "body" => <a class="row-link" href="/minutes/{volume.id}/approved">
          <Name text={volume.body}/>
        </a>
        "held_on" => "{long_date(volume.held_on)}"
        "approved_on" => "{long_date(volume.approved_on)}"
        _ if volume.proposed == 0 => "None proposed"
        else => "{volume.carried} of {volume.proposed}"
      }
    }
  </DataTable>
}
