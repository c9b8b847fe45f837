// The minutes of one meeting, as anyone may read them.
import ../../src/minutes
import ./book { Paper, PlainText }
import ./layout { WidePage }

view MinutesScreen(id: Text) at "/minutes/{id}" in WidePage {
  live record = await Server.minutes.record(id)

  <title>"Minutes of {@record.occasion.body}"</title>
  <Paper kind="Draft minutes" occasion={@record.occasion}>
    <PlainText paragraphs={@record.draft}/>
  </Paper>
}
