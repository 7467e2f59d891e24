// Opening a screen, and reading what it shows.
import test_tabs { BrowserTab, css, role }
import text_search
import unicode
import server/scenarios { TestClient, wait }
import ../claims { ClaimId }

pub fn open_claim(client: TestClient, id: ClaimId) -> BrowserTab {
  client.open_tab("/claims/{id.group_id}/{id.number}")
}

pub fn totals(tab: BrowserTab) -> List<Text> { tab.texts(css(".stats dt + dd")) }

// ## Any table

pub fn rows(tab: BrowserTab, width: Int) -> List<Text> {
  tab.texts(css("tbody td")).chunks(width).map(cells => cells.join(" | "))
}

// Gives the text of one column, in the rows that are found.
pub fn search(tab: BrowserTab, words: Str, column: Int) -> List<Text> {
  tab.type(css("input[type=search]"), words)
  wait(1s)
  tab.texts(css("tbody td:nth-child({column}):not([colspan])"))
}

// Searches for each cell's text, and for `unseen` words that are only behind the cells. Each search
// has to find just the rows that show all of its words.
pub fn check_search(tab: BrowserTab, width: Int, unseen: [Text]) {
  (all_rows, cells) = (rows(tab, width), tab.texts(css("tbody td")))
  expect all_rows.size > 1
  for typed in Set.of(cells + unseen) {
    words = unicode.words(typed)
    showing = all_rows.filter(row => words.all(word => text_search.contains(row, word)))
    found = if search(tab, typed, 1).is_empty() { [] } else { rows(tab, width) }
    expect (typed, found) == (typed, showing)
  }
}

pub fn toggle_column(tab: BrowserTab, label: Str) {
  tab.click("Columns")
  tab.click(role(:checkbox, label))
  tab.press("escape")
}
