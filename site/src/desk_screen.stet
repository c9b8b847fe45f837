// The clerk's desk, which lists the minutes that she has still to finish.
import icons { Icon }
import locale
import widgets/dialog
import ../../src/drafting
import ../../src/minutes
import ../../src/review { Workload }
import ../../src/samples
import ./layout { WidePage }
import ./phases { MeetingTitle, PhaseBadge, what_next }

view Desk() at "/desk" in WidePage {
  live workloads = await Server.review.workloads()
  live published = await Server.minutes.list()
  live unpublished = await Server.drafting.list()

  <title>"Clerk’s desk"</title>
  <header>
    <hgroup><h1>"Clerk’s desk"</h1><p>"Residents can’t see this screen."</p></hgroup>
    <a class="button primary" href="/desk/new"><Icon name={icons.plus}/>"New minutes"</a>
  </header>
  if @published.is_empty() { <SampleOffer/> }
  <section>
    <h2>"Awaiting approval"</h2>
    if @workloads.is_empty() {
      <p class="empty">"No published minutes are awaiting approval."</p>
    }
    <div class="cards">
      for workload in @workloads key workload.meeting.id { <WorkloadCard workload={workload}/> }
    </div>
  </section>
  <section>
    <h2>"In preparation"</h2>
    if @unpublished.is_empty() {
      <p class="empty">"No minutes are waiting to be published."</p>
    }
    <ul class="list">
      for draft in @unpublished {
        <li>
          <div>
            <a href="/desk/drafts/{draft.id}">
              <MeetingTitle occasion={draft.manuscript.occasion}/>
            </a>
            <small>"Saved {locale.date_time(draft.saved_at)}"</small>
          </div>
          <span class="badge">"Unpublished"</span>
        </li>
      }
    </ul>
  </section>
}

view WorkloadCard(workload: Workload) {
  live meeting = workload.meeting

  <article class="card stack">
    <div><PhaseBadge phase={@meeting.phase}/></div>
    <h3><MeetingTitle occasion={@meeting.occasion}/></h3>
    <p class="muted">{what_next(@meeting)}</p>
    <div class="row next-step">
      <span>{workload.requests.with_noun("request", "requests")}</span>
      match @meeting.phase {
        :issued => <a class="button end" href="/minutes/{@meeting.id}/sheet">"Read the sheet"</a>
        :awaiting_results => <a class="button end" href="/minutes/{@meeting.id}/votes">
          "Record the votes"
        </a>
        :with_the_clerk if workload.unsettled == 0 => <a
          class="button end"
          href="/minutes/{@meeting.id}/issue"
        >
          "Check and issue the sheet"
        </a>
        else => <a class="button end" href="/minutes/{@meeting.id}/review">
          "Review ({workload.unsettled} to settle)"
        </a>
      }
    </div>
  </article>
}

view SampleOffer() {
  fn load() {
    detail = "They’ll be public, and like any published minutes they can’t be taken down. Don’t load them on a real council’s site."
    if await dialog.confirm("Load the sample meetings?", detail: detail, accept: "Load them") {
      await Server.samples.load()
    }
  }

  <div class="card toolbar">
    <p>
      "Just looking round? Try four invented meetings, with quarrels over a clock, a marrow and a goose."
    </p>
    <button on.click={await load()}>"Load the sample meetings"</button>
  </div>
}
