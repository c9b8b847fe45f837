import test_tabs { open_tab }
import server/scenarios
import ./main { play }

test "a new server tells a visitor that nothing has been published" with scenarios, test_tabs {
  play(() => {
    expect open_tab("/").is_visible("No minutes have been published yet.")
  })
}
