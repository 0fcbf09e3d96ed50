// Keeps each class's texts in the browser, each under a key of its own. Unlike storage.records, it
// can be read again just before a change, so a tab that has missed some saves doesn't undo them.
import page { Storage }
import widgets/toasts
import ../rules/ledger { Write }

const prefix = "result/"

var stored = read_all()

// What the browser has refused to save still shows in this tab, and is tried again at each save.
var unsaved = Map<Text, Text?>()

fn folder_of(class_number: Int) -> Text { "{prefix}{class_number}/" }

pub fn texts_of(class_number: Int) -> Map<Text, Text> {
  folder = folder_of(class_number)
  var texts = Map<Text, Text>()
  for key in @stored.keys() + @unsaved.keys() {
    newest = @unsaved.get(key) else @stored.get(key)
    if key.strip_prefix(folder) is some(rest) and newest is some(text) { texts[rest] = text }
  }

  texts
}

fn read_all() -> Map<Text, Text> {
  var found = Map<Text, Text>()
  for key in Storage.keys(:local) {
    if key.starts_with(prefix) and Storage.get(:local, key) is some(text) { found[key] = text }
  }

  found
}

pub fn read_again() {
  (before, newest) = (@stored, read_all())
  if newest == before { return }

  // Trying an old write again mustn't undo what another tab has saved there since.
  @unsaved.retain((key, _) => newest.get(key) == before.get(key))
  @stored = newest
}

pub fn save(class_number: Int, writes: [Write]) {
  folder = folder_of(class_number)
  @unsaved.retain((key, _) => key.starts_with(folder))
  for write in writes { @unsaved["{folder}{write.key}"] = write.text }
  for key, text in copy @unsaved {
    if Storage.set(:local, key, text) { _ = @unsaved.swap_remove(key) }
  }

  read_again()
  if @unsaved.is_empty() { warn.stop() } else if not writes.is_empty() { warn() }
}

action warn() {
  skip if running

  words = "Your changes couldn't be saved on this device."
  _ = await toasts.show_with_button(words, "OK", kind: :error, duration: 0s)
}

pub fn clear() {
  for key in read_all().keys() { _ = Storage.set(:local, key, none) }
  read_again()
}
