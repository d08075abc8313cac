// Helpers that read what any screen shows.
import test_tabs { BrowserTab, css }

// The cells of one column of the screen's table, counting from 1.
pub fn column(tab: BrowserTab, number: Int) -> List<Text> {
  tab.texts(css("tbody td:nth-child({number})"))
}

// What's drawn on a track, from the front. Someone else's car has no text.
pub fn drawn(tab: BrowserTab, track: Str) -> List<Text> {
  tab.texts(css("ol[aria-label='{track}'] > li"))
}

// Says no to the question that's open, and returns it and its detail.
pub fn decline(tab: BrowserTab) -> List<Text> {
  question = tab.texts(css("dialog h2, dialog p"))
  tab.click("Cancel")
  question
}
