// What the page tests share.
import json
import test_tabs { BrowserTab, css, open_tab }
import ./rules/clustering
import ./rules/notebook { Notebook }
import ./rules/survey { Survey }

// One family about 100/60, an upright one that leans both ways, and a stray.
pub const two_families = "100/50\n100/60 # wet\n100/70\n100/60\n010/88\n190/88\n010/90\n270/20"

// Opens the page on one notebook of dip directions, with a tunnel that heads toward 100°.
pub fn open_with(text: Str) -> BrowserTab {
  survey = Survey {
    notebooks: [Notebook { id: 1, name: "Crew", text, convention: :direction_dip }],
    heading: 100,
    settings: clustering.Settings { least_size: 3 },
    next_id: 2,
  }

  tab = open_tab("/")
  tab.store(:unsent, "survey", json.encode(survey))
  tab.reload()
  tab
}

// What's shown beside each line of the open notebook.
pub fn results(tab: BrowserTab) -> List<Text> { tab.texts(css(".results li > :first-child")) }

// The cells of one row of a panel's table, joined by bars. Rows count from 1.
pub fn table_row(tab: BrowserTab, panel: Str, number: Int) -> Text {
  tab.texts(css("#{panel} tbody tr:nth-child({number} of :has(td + td)) > *")).join(" | ")
}
