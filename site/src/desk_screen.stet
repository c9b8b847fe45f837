// The clerk's desk, which lists the minutes that she has still to finish.
import icons { Icon }
import locale
import ../../src/drafting
import ./dates { long_date }
import ./layout { WidePage }

view Desk() at "/desk" in WidePage {
  live unpublished = await Server.drafting.list()

  <title>"Clerk’s desk"</title>
  <header>
    <hgroup><h1>"Clerk’s desk"</h1><p>"Nothing here is public."</p></hgroup>
    <a class="button primary" href="/desk/new"><Icon name={icons.plus}/>"New minutes"</a>
  </header>
  <section>
    <h2>"In preparation"</h2>
    if @unpublished.is_empty() {
      <p class="empty">"No minutes are waiting to be published."</p>
    }
    <ul class="list">
      for draft in @unpublished {
        occasion = draft.manuscript.occasion
        <li>
          <div>
            <a href="/desk/drafts/{draft.id}">"{occasion.body}, {long_date(occasion.held_on)}"</a>
            <small>"Saved {locale.date_time(draft.saved_at)}"</small>
          </div>
          <span class="badge">"Unpublished"</span>
        </li>
      }
    </ul>
  </section>
}
