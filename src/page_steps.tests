// What the scenes do on the page, in more than one file.
import test_tabs { BrowserTab, css }
import ./scenes { Town }

pub fn votes_tab(town: Town) -> BrowserTab { town.clerk.open_tab("/minutes/{town.id}/votes") }

pub fn on_paper(word: Str) -> Text { css(".paper .word", text: word) }
pub fn in_form(word: Str) -> Text { css("dialog p .word", text: word) }

// Clicks each of these words in the form that's open.
pub fn choose(tab: BrowserTab, words: [Str]) {
  for word in words { tab.click(in_form(word)) }
}

pub fn chosen(tab: BrowserTab) -> Text { tab.texts(css("dialog .word.chosen")).join(" ") }

// Opens "Add from the floor" and fills it in, without saving.
pub fn type_motion(tab: BrowserTab, words: [Str], wording: Str, mover: Str, seconder: Str) {
  tab.click("Add from the floor")
  choose(tab, words)
  tab.type("Words to insert", wording)
  tab.type("Moved by", mover)
  tab.type("Seconded by", seconder)
}

pub fn type_count(tab: BrowserTab, numbers: (Str, Str, Str)) {
  tab.type("For", numbers.0)
  tab.type("Against", numbers.1)
  tab.type("Abstaining", numbers.2)
}

// `label` is the amendment's number.
pub fn enter_count(tab: BrowserTab, label: Str, outcome: Str, numbers: (Str, Str, Str)) {
  tab.click("Count the votes on amendment {label}")
  type_count(tab, numbers)
  tab.click(css("dialog input[value={outcome}]"))
  tab.click("Save the result")
}
