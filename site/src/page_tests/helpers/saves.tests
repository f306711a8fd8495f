// Reads and plants the text that the page keeps in the browser. The keys and the fields are spelled
// out here, apart from the page's own, so that a test fails if those ever change.
import json { Json }
import test_tabs { BrowserTab, css }

const storage_key = "marble-run"

pub fn stored_text(tab: BrowserTab) -> Text? { tab.stored(:local, storage_key) }

// Text that the page couldn't read, and set aside before it saved.
pub fn unread_text(tab: BrowserTab) -> Text? { tab.stored(:local, "{storage_key}.unread") }

// The tab takes this for another tab's save, and misses it unless it `is_heard`.
pub fn store_text(tab: BrowserTab, text: Str?, is_heard: Bool = true) {
  tab.store(:local, storage_key, text, is_heard: is_heard)
}

// Savings with no steps, as the page wrote them before it had Undo. A map that's none is left out.
data OldSavings { designs: Map<Text, Text>?, best_thrills: Map<Text, Int>? }

OldSavings is Json

// Each pair has a bench's id, and then a design's code or a thrill.
pub fn saved_text(designs: [(Text, Text)] = [], best_thrills: [(Text, Int)] = []) -> Text {
  json.encode(OldSavings { designs: map_of(designs), best_thrills: map_of(best_thrills) })
}

fn map_of<T: Copy + Owned>(pairs: [(Text, T)]) -> Map<Text, T>? {
  if pairs.is_empty() { none } else { Map.of(pairs, pair => pair) }
}

expect saved_text(best_thrills: [("plait", 666)]) == `{"best_thrills":{"plait":666}}`

pub fn warns_of_unsaved_work(tab: BrowserTab) -> Bool {
  tab.has_text(css("body"), "couldn't be saved")
}

pub const missed_a_change = "Another tab had changed this machine, so your last change wasn't made."
