// The only file that uses the browser's storage. Each tab has its own, so one tab can never move
// another's game. A duplicated tab gets a copy.
import storage
import ./saved_form { Saved, Sitting }

// Back can wake this page after a later visit, in the same tab, has played on.
pub var outside_changes = 0

live slot = storage.slot(
  "sitting",
  Saved {},
  from_text: saved_form.from_text,
  to_text: saved_form.to_text,
  area: :session,
  on.outside_change: @outside_changes += 1,
)

pub live is_refused = @slot.value.is_refused()

pub fn load() -> Sitting { @slot.value.load() }

pub fn save(sitting: Sitting) {
  // Unreadable text is set aside first, where a slot would put it.
  if @slot.value.unread is some(text) { _ = Storage.set(:session, "sitting.unread", text) }
  @slot.set(Saved.of(sitting))
}

// stray.stet's note isn't part of the story, so it has a key of its own, and nobody is told if it
// can't be kept.
pub fn keep_vacated_note(note: Str?) { _ = Storage.set(:session, "vacated", note) }

pub fn vacated_note() -> Text { Storage.get(:session, "vacated") else "" }
