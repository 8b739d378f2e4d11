// "My designs": the list of kept designs, which all tabs share.
//
// Each entry is stored under a key of its own, and a change writes only that key. So a tab can't
// lose an entry by saving a list that's out of date.
import page
import storage
import widgets/dialog
import widgets/toasts
import ./rules/design { Design }
import ./rules/entry_code
import ./rules/kept { Entry, Refusal }

// Unlike `:local`, this area outlasts a browser that's killed.
const area = page.StorageArea.unsent
const prefix = "bend-a-world-map.kept."

// Oldest first. It's only ever what was read from storage, so a change that failed can't show.
pub var entries = stored_entries()

// A damaged entry's text is left where it is, in case it can be mended.
pub var damaged_count = stored_ids().size - @entries.size

live other_tabs = storage.watch(prefix, on.outside_change: read_again())

fn stored_ids() -> List<Text> {
  Storage.keys(area).filter_map(key => key.strip_prefix(prefix).map(id => Text(id)))
}

// The keys come sorted, so every tab settles a tie in the same way.
fn stored_entries() -> List<Entry> {
  stored_ids()
    .filter_map(id => entry_code.read(id, try Storage.get(area, prefix + id)))
    .sorted_by(entry => entry.order)
}

// Each change starts with this, in case the tab has missed another's.
fn read_again() {
  @entries = stored_entries()
  @damaged_count = stored_ids().size - @entries.size
}

fn store(entry: Entry) {
  claim before Storage.set(_, key, text) {
    key == prefix + entry.id and text == entry_code.write(entry)
  }

  claim if succeeds { Storage.set returned true }

  if not Storage.set(area, prefix + entry.id, entry_code.write(entry)) { fail Refusal.not_stored }
  read_again()
}

fn erase(id: Str) {
  claim before Storage.set(_, key, _) { key == prefix + id }
  claim if succeeds { Storage.set returned true }

  if not Storage.set(area, prefix + id, none) { fail Refusal.not_stored }
  read_again()
}

// Returns false if the name is in use, and the student would rather not replace that entry. They're
// asked again if another tab has changed it meanwhile.
pub fn keep(typed: Str, design: Design) -> Bool {
  var agreed: Entry? = none
  loop {
    read_again()
    entry = kept.keeping(@entries, typed, design, page.uuid())
    if kept.with_id(@entries, entry.id) is some(replaced) and agreed != replaced {
      if not await may_replace(replaced, has_changed: agreed is not none) { return false }
      agreed = replaced
      continue
    }

    store(entry)
    toasts.show("Kept “{entry.name}” in My designs.", kind: :success)
    return true
  }
}

pub fn rename(id: Str, typed: Str) {
  read_again()
  store(kept.renaming(@entries, id, typed))
}

// As with replacing, a yes is only for the entry as it was when the question was asked.
pub action delete(id: Text) {
  skip if running

  var agreed: Entry? = none
  loop {
    read_again()
    entry = kept.with_id(@entries, id) else return
    if agreed == entry { break }
    if not await may_delete(entry, has_changed: agreed is not none) { return }
    agreed = entry
  }

  erase(id) catch refusal { toasts.show(refusal.reason, kind: :error) }
}

fn may_replace(entry: Entry, has_changed: Bool = false) -> Bool {
  await dialog.confirm(
    "Replace “{entry.name}”?",
    detail: warning(has_changed),
    accept: "Replace",
    is_destructive: true,
  )
}

fn may_delete(entry: Entry, has_changed: Bool = false) -> Bool {
  await dialog.confirm(
    "Delete “{entry.name}”?",
    detail: warning(has_changed),
    accept: "Delete",
    is_destructive: true,
  )
}

fn warning(has_changed: Bool) -> Text {
  (if has_changed { "Another tab has just changed it. " } else { "" })
    + "The design that's kept under that name will be lost, and Undo won't bring it back."
}
