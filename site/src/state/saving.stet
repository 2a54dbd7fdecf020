// Keeps the logbook in the browser. Its storage has no lock, so each night's towers have a key of
// their own, and so do its stars. Saves from two tabs can then clash only over the very same thing.
import json
import storage
import widgets/toasts
import ../rules/calendar { NightNumber }
import ../rules/headland { Tower }
import ../rules/logbook { Logbook }
import ../rules/night { Stars }

const first_key = "logbook"
const folder = "logbook/"

fn towers_key(number: NightNumber) -> Text { "{folder}{number}/towers" }
fn stars_key(number: NightNumber) -> Text { "{folder}{number}/stars" }
fn unread_key(key: Str) -> Text { "{key}.unread" }

type Texts = Map<Text, Text>

fn read_texts() -> Texts {
  var texts = Texts()
  for key in Storage.keys(:local).filter(key => key.starts_with(folder)) {
    if Storage.get(:local, key) is some(text) { texts[key] = text }
  }

  texts
}

fn set_first_aside() {
  text = Storage.get(:local, first_key) else return
  if Storage.set(:local, unread_key(first_key), text) { _ = Storage.set(:local, first_key, none) }
}

// `damaged` has the texts that couldn't be read, and haven't yet been set aside.
data Contents { book: Logbook, damaged: Texts = Texts() }

fn Contents.new(take first: Logbook, texts: Texts) -> Contents {
  var contents = Contents { book: first }
  for number in 1..=calendar.last_night {
    if contents.decode<List<Tower>>(texts, towers_key(number)) is some(towers) {
      _ = contents.book.revise(number, contents.book.plan(number), towers)
    }

    if contents.decode<Stars>(texts, stars_key(number)) is some(stars) {
      contents.book.award(number, stars)
    }
  }

  contents
}

// Tower and Stars are in a Logbook too, so `stet check` already guards how they are saved.
fn Contents.decode<T: json.Json + Owned>(edit self, texts: Texts, key: Str) -> T? {
  text = try texts.get(key)
  value = json.try_decode<T>(text)
  if value is none and texts.get(unread_key(key)) != text { @damaged[key] = text }
  value
}

pub helper kept_logbook(on.outside_change) {
  // Earlier versions kept everything here. It stands for whatever has no key of its own yet.
  live first = storage.slot(first_key, Logbook(), on.outside_change: follow_texts())
  live other_tabs = storage.watch(folder, on.outside_change: catch_up())

  // What storage held when this tab last looked, and what it has had no room for.
  var stored = read_texts()
  var unsaved = Texts()
  var contents = Contents(@first.value, @stored)

  pub live value = @contents.book
  pub live is_unreadable = @first.is_unreadable
  pub live is_partly_unreadable = not @contents.damaged.is_empty()

  pub fn revise(number: NightNumber, seen: [Tower], towers: List<Tower>) -> Bool {
    catch_up()
    if not @contents.book.revise(number, seen, towers) { return false }
    @unsaved[towers_key(number)] = json.encode(towers)
    save()
    true
  }

  pub fn award(number: NightNumber, stars: Stars) {
    catch_up()
    @contents.book.award(number, stars)
    @unsaved[stars_key(number)] = json.encode(@value.best(number))
    save()
  }

  // What another tab has saved takes the place of anything that's unsaved under the same key.
  fn catch_up() {
    (before, newest) = (copy @stored, read_texts())
    if newest == before { return }
    @unsaved.retain((key, _) => newest.get(key) == before.get(key))
    @stored = newest
    follow_texts()
  }

  fn follow_texts() {
    var texts = copy @stored
    for key, text in @unsaved { texts[key] = text }
    @contents = Contents(@first.value, texts)
    on.outside_change()
  }

  fn save() {
    if @first.is_unreadable { set_first_aside() }
    for key, text in replace(edit @contents.damaged, Texts()) { _ = write(unread_key(key), text) }
    for key, text in replace(edit @unsaved, Texts()) {
      if not write(key, text) { @unsaved[key] = text }
    }

    if @unsaved.is_empty() { warn.stop() } else { warn() }
  }

  fn write(key: Str, text: Str) -> Bool {
    if not Storage.set(:local, key, text) { return false }
    @stored[key] = text
    true
  }

  action warn() {
    skip if running

    text = "Your changes couldn't be saved on this device."
    while await toasts.show_with_button(text, "Try again", kind: :error, duration: 0s) {
      catch_up()
      save()
    }
  }
}
