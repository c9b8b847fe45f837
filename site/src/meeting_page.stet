// Goes around each screen about one meeting.
import icons { Icon }
import router
import ../../src/account
import ../../src/minutes
import ./dates { long_date }
import ./layout { WidePage }

pub view MeetingPage(id: Text, children: view()) at "/minutes/{id}" in WidePage {
  live summary = await Server.minutes.summary(id)
  live viewer = await Server.account.viewer()
  live name = "{@summary.occasion.body}, {long_date(@summary.occasion.held_on)}"
  live section = Text(router.segments().get(2) else "")

  <title>{@name}</title>
  <header class="screen-only">
    <hgroup><h1>{@name}</h1></hgroup>
    <button class="ghost wide-only" on.click={Window.print()}>
      <Icon name={icons.printer}/>"Print"
    </button>
  </header>
  <nav class="papers" aria-label="This meeting’s papers">
    <a href="/minutes/{id}" aria-current={if @section == "" { "page" }}>
      "Draft minutes"
    </a>
    if @viewer?.is_clerk == true {
      <a href="/minutes/{id}/review" aria-current={if @section == "review" { "page" }}>
        <Icon name={icons.lock}/>"Review"
      </a>
    }
  </nav>
  children()
}
