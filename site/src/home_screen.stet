// The first screen, which lists every published set of minutes.
import locale
import ../../share/town
import ../../src/minutes
import ./layout { WidePage }

view Home() at "/" in WidePage {
  live meetings = await Server.minutes.list()

  <title>"Minutes of {town.council}"</title>
  <h1>"Corrections to the Minutes"</h1>
  if @meetings.is_empty() { <p class="empty">"No minutes have been published yet."</p> }
  <ul class="list">
    for meeting in @meetings {
      <li>"{meeting.occasion.body}, {locale.date(meeting.occasion.held_on)}"</li>
    }
  </ul>
}
