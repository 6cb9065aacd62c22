// What the scenes of several screens use to read the page, and to answer it.
import test_tabs { BrowserTab, css }

// Finds elements in the card that's at this place, counting from 1.
pub fn in_card(place: Int, selector: Str) -> Text {
  css(".slope-card:nth-child({place}) {selector}")
}

// How far from the top a card's line has each generation's dot.
pub fn dot_heights(tab: BrowserTab, place: Int, line: Str) -> List<Text> {
  [1, 2, 3].map(n => tab.attribute(in_card(place, ".{line} circle:nth-of-type({n})"), "cy") else "")
}

// Presses a button of the dialog that's open, and not the one behind it with the same label.
pub fn confirm(tab: BrowserTab, label: Str) { tab.click(css("dialog button", text: label)) }
