// The clerk can tell who sent each request, and nobody else can.
import test_tabs { css }
import server/scenarios
import ./account { joined, signed_in }
import ./main { play }
import ./scenes { Town, asking, chased, published_by, six }

with scenarios, test_tabs

// Ann Ash and Bo Birch have a request each. `cy` has joined as another Ann Ash, and has none yet.
fn named_town() -> Town {
  (ann, bo) = (joined("ann", called: "Ann Ash"), joined("bo", called: "Bo Birch"))
  clerk = signed_in("admin")
  id = published_by(clerk)
  ann.send(asking(id, six, "Five", :spoke))
  bo.send(asking(id, chased, "met"))
  Town { id, clerk, ann, bo, cy: joined("other", called: "Ann Ash") }
}

test "the clerk can tell two senders with one name apart" {
  play(() => {
    town = named_town()
    town.cy.send(asking(town.id, six, "Nine", :spoke))
    tab = town.clerk.open_tab("/minutes/{town.id}/review")
    expect tab.texts(css(".memory :is(strong, .address, ins)")) == [
      "Ann Ash", "ann@example.com", "Five",
      "Ann Ash", "other@example.com", "Nine",
      "Bo Birch", "bo@example.com", "met",
    ]
  })
}
