// Helpers for the tests of two windows that act before they've heard of each other's saves.
import test_tabs { BrowserTab, wait }
import ./opening { open_class }
import ./results { open_board }

// Each window has a browser to itself, so a save only reaches the other when a test sends it.
// `agreed` is what both had saved when they last exchanged.
pub data Windows { one: BrowserTab, other: BrowserTab, agreed: Map<Text, Text> }

pub fn Windows.open(saved: [Text]) -> Windows {
  (one, other) = (open_class(saved, browser: "one"), open_class(saved, browser: "other"))
  Windows { one, other, agreed: saved_in(one) }
}

pub fn Windows.open_boards(saved: [Text]) -> Windows {
  windows = Windows.open(saved)
  for tab in [windows.one, windows.other] { open_board(tab) }
  windows
}

// Gives each window the other's saves. Where both have written a key, `other` was the later.
pub fn Windows.exchange(edit self, is_heard: Bool = true) {
  (earlier, later) = (@writes_of(@one), @writes_of(@other))
  for key, text in earlier {
    if not later.has(key) { @other.store(:local, key, text, is_heard: is_heard) }
  }

  for key, text in later { @one.store(:local, key, text, is_heard: is_heard) }
  @agreed = saved_in(@one)
  wait(300ms)
}

fn Windows.writes_of(self, tab: BrowserTab) -> Map<Text, Text?> {
  saved = saved_in(tab)
  changed = (@agreed.keys() + saved.keys()).filter(key => saved.get(key) != @agreed.get(key))
  Map.of(changed, key => (key, tab.stored(:local, key)))
}

fn saved_in(tab: BrowserTab) -> Map<Text, Text> {
  Map.of(tab.stored_keys(:local), key => (key, tab.stored(:local, key) else panic("it's listed")))
}
