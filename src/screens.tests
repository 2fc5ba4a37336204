// Ways to read and work the page, for any scene.
import test_tabs { BrowserTab, css }

// Returns each row of a table, without its empty cells.
pub fn table_rows(tab: BrowserTab, within: Str = "main") -> List<Text> {
  cells = tab.texts(css("{within} tbody tr > *"))
  var rows = List<Text>()
  for row in cells.chunks(max(1, tab.count(css("{within} thead th")))) {
    rows.push(row.filter(cell => not cell.is_empty()).join(" | "))
  }

  rows
}

pub fn type_callout(tab: BrowserTab, start: Str, end: Str) {
  tab.type("Started", start)
  tab.type("Ended", end)
  tab.click("Add callout")
}

// Whether a step was refused because the claim had changed.
pub fn was_stopped(tab: BrowserTab) -> Bool { tab.has_text(css("body"), "has changed since") }

// Returns the lines after the CSV's header.
pub fn download(tab: BrowserTab, button: Str) -> List<Text> {
  tab.click(button)
  (tab.downloads().last()?.text() else "").replace(`"`, "").lines()[1..].map(line => Text(line))
}
