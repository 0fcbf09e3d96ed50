// Keeps texts in the browser, each under a key of its own. Unlike storage.records, it can be read
// again just before a change, so a tab that has missed some saves doesn't undo them.
import page { Storage }
import widgets/toasts
import ../rules/ledger { Write }

const prefix = "result/"

var stored = read_all()

// What the browser has refused to save still shows in this tab, and is tried again at each save.
var unsaved = Map<Text, Text?>()

pub live texts = overlay(@stored, @unsaved)

fn overlay(take under: Map<Text, Text>, over: Map<Text, Text?>) -> Map<Text, Text> {
  for key, written in over {
    if written is some(text) { under[key] = text } else { _ = under.swap_remove(key) }
  }

  under
}

fn read_all() -> Map<Text, Text> {
  var found = Map<Text, Text>()
  for key in Storage.keys(:local) {
    if key.strip_prefix(prefix) is some(rest) and Storage.get(:local, key) is some(text) {
      found[rest] = text
    }
  }

  found
}

pub fn read_again() {
  (before, newest) = (@stored, read_all())
  if newest == before { return }

  // Trying an old write again mustn't undo what another tab has saved there since.
  @unsaved.retain((key, _) => newest.get(key) == before.get(key))
  @stored = newest
}

pub fn save(writes: [Write]) {
  had_failed = not @unsaved.is_empty()
  for write in writes { @unsaved[write.key] = write.text }
  for key, text in copy @unsaved {
    if Storage.set(:local, "{prefix}{key}", text) { _ = @unsaved.swap_remove(key) }
  }

  read_again()
  if not had_failed and not @unsaved.is_empty() {
    toasts.show("Your changes couldn't be saved on this device.", kind: :error, duration: 0s)
  }
}

pub fn clear() {
  @unsaved.clear()
  save(read_all().keys().map(key => Write { key, text: none }))
}
