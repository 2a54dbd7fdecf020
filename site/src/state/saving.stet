// Keeps the logbook in the browser. Its storage has no lock, so each night's towers have a key of
// their own, and so do its stars. Saves from two tabs can then clash only over the very same thing.
//
// Earlier versions kept the whole logbook in one record. That old record is still read, and stands
// for whatever has no key of its own yet. Nothing is saved to it.
import json
import storage
import widgets/toasts
import ../rules/calendar { NightNumber }
import ../rules/headland { Tower }
import ../rules/logbook { Logbook }
import ../rules/night { Stars }

const old_record_key = "logbook"
const nights_folder = "logbook/"

fn towers_key(number: NightNumber) -> Text { "{nights_folder}{number}/towers" }
fn stars_key(number: NightNumber) -> Text { "{nights_folder}{number}/stars" }
fn unread_key(key: Str) -> Text { "{key}.unread" }

// The text under each of the nights' own keys.
type Texts = Map<Text, Text>

fn read_night_keys() -> Texts {
  var texts = Texts()
  for key in Storage.keys(:local).filter(key => key.starts_with(nights_folder)) {
    if Storage.get(:local, key) is some(text) { texts[key] = text }
  }

  texts
}

// `damaged` has the texts that couldn't be read, and haven't yet been set aside.
data Contents { book: Logbook, damaged: Texts = Texts() }

fn Contents.new(take old_record: Logbook, texts: Texts) -> Contents {
  var contents = Contents { book: old_record }
  for number in 1..=calendar.last_night {
    if contents.decode<List<Tower>>(texts, towers_key(number)) is some(towers) {
      // A night's own towers always win. `revise` can't refuse, as it's shown the book's own plan.
      _ = contents.book.revise(number, contents.book.plan(number), towers)
    }

    if contents.decode<Stars>(texts, stars_key(number)) is some(stars) {
      contents.book.award(number, stars)
    }
  }

  contents
}

// Tower and Stars are in a Logbook too, so `stet check` already guards how they are saved.
fn Contents.decode<T: json.Json + Owned>(edit self, texts: Texts, key: Str) -> T? {
  text = try texts.get(key)
  value = json.try_decode<T>(text)
  if value is none and texts.get(unread_key(key)) != text { @damaged[key] = text }
  value
}

pub helper kept_logbook(on.outside_change) {
  live old_record = storage.slot(old_record_key, Logbook(), on.outside_change: follow_texts())
  live other_tabs = storage.watch(nights_folder, on.outside_change: catch_up())

  // What storage held when this tab last looked, and what it has had no room for.
  var stored = read_night_keys()
  var unsaved = Texts()
  var contents = Contents(@old_record.value, @stored)

  pub live value = @contents.book

  task report_damaged_old_record {
    run while @old_record.is_unreadable

    toasts.show(
      "Your saved towers and stars couldn't be read, so this is a new logbook. The old text stays "
        + "in this browser's storage.",
      kind: :warning,
      duration: 0s,
    )
  }

  task report_damaged_night_keys {
    run while not @contents.damaged.is_empty()

    toasts.show(
      "Some of your saved towers or stars couldn't be read. The old text stays in this browser's "
        + "storage.",
      kind: :warning,
      duration: 0s,
    )
  }

  pub fn revise(number: NightNumber, seen: [Tower], towers: List<Tower>) -> Bool {
    catch_up()
    if not @contents.book.revise(number, seen, towers) { return false }
    @unsaved[towers_key(number)] = json.encode(towers)
    save()
    true
  }

  pub fn award(number: NightNumber, stars: Stars) {
    catch_up()
    @contents.book.award(number, stars)
    @unsaved[stars_key(number)] = json.encode(@value.best(number))
    save()
  }

  // What another tab has saved takes the place of anything that's unsaved under the same key.
  fn catch_up() {
    (before, newest) = (copy @stored, read_night_keys())
    if newest == before { return }
    @unsaved.retain((key, _) => newest.get(key) == before.get(key))
    @stored = newest
    follow_texts()
  }

  fn follow_texts() {
    var texts = copy @stored
    for key, text in @unsaved { texts[key] = text }
    @contents = Contents(@old_record.value, texts)
    on.outside_change()
  }

  fn save() {
    move_damaged_old_record()
    copy_damaged_night_keys()
    for key, text in replace(edit @unsaved, Texts()) {
      if not write(key, text) { @unsaved[key] = text }
    }

    if @unsaved.is_empty() { warn.stop() } else { warn() }
  }

  // Its slot calls it unreadable for as long as it's there, and no save will replace it. So it has
  // to go, once its text is safe.
  fn move_damaged_old_record() {
    if not @old_record.is_unreadable { return }
    text = Storage.get(:local, old_record_key) else return
    if Storage.set(:local, unread_key(old_record_key), text) {
      _ = Storage.set(:local, old_record_key, none)
    }
  }

  // These stay where they are, since removing one could erase what another tab has just saved
  // there. One that has its copy no longer counts as damaged.
  fn copy_damaged_night_keys() {
    for key, text in replace(edit @contents.damaged, Texts()) { _ = write(unread_key(key), text) }
  }

  fn write(key: Str, text: Str) -> Bool {
    if not Storage.set(:local, key, text) { return false }
    @stored[key] = text
    true
  }

  action warn() {
    skip if running

    text = "Your changes couldn't be saved on this device."
    while await toasts.show_with_button(text, "Try again", kind: :error, duration: 0s) {
      catch_up()
      save()
    }
  }
}
