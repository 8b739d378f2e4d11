// The designs that a student has kept by name. Each change comes down to one entry to store, so it
// can't disturb the others.
import unicode
import ./design { Design }
import ./standards { Standard }

pub const max_entries = 12
pub const max_name_length = 40

// What the chart and the table call the design that's showing.
pub const own_name = "Yours"

// `id` lasts through renaming and replacing, and so does `order`, which is lowest for the oldest.
pub data Entry { key id: Text, order: Int, name: Text, design: Design }

pub table Refusal | reason: Str {
  blank           | "A name needs at least one character that isn't a space."
  too_long        | "A name can have at most 40 characters."
  standard        | "That's the name of a standard projection. Choose another."
  own             | "“Yours” stands for the design that's showing. Choose another name."
  taken           | "Another of your designs has that name."
  full            | "My designs is full, at 12. Delete one, or use its name to replace it."
  gone            | "That design has been deleted in another tab."
  not_stored      | "This browser couldn't store the change, so it wasn't made."
}

fn is_same_name(a: Str, b: Str) -> Bool { unicode.name_key(a) == unicode.name_key(b) }

spec fn is_allowed(name: Str) -> Bool {
  not name.is_empty()
    and unicode.grapheme_count(name) <= 40
    and not is_same_name(name, "Yours")
    and every standard in Standard.all { not is_same_name(name, standard.title) }
}

fn name_from(typed: Str) -> Text {
  claim succeeds == is_allowed(unicode.trim(typed))
  claim if succeeds { result == unicode.trim(typed) }

  name = unicode.trim(typed)
  if name.is_empty() { fail Refusal.blank }
  if unicode.grapheme_count(name) > max_name_length { fail Refusal.too_long }
  if is_same_name(name, own_name) { fail Refusal.own }
  if Standard.all.any(standard => is_same_name(name, standard.title)) { fail Refusal.standard }
  name
}

// The entry to store in order to keep a design. If its id is in the list, it replaces that entry.
pub fn keeping(entries: [Entry], typed: Str, design: Design, new_id: Str) -> Entry {
  require entries.all(entry => entry.id != new_id)
  spec name = unicode.trim(typed)
  spec is_in_use = any entry in entries { is_same_name(entry.name, name) }
  claim succeeds == (is_allowed(name) and (is_in_use or entries.size < 12))
  claim if succeeds { result.name == name and result.design == design }
  claim if succeeds and is_in_use {
    any entry in entries {
      is_same_name(entry.name, name) and result.id == entry.id and result.order == entry.order
    }
  }

  // A new name overwrites nothing, and comes last.
  claim if succeeds and not is_in_use {
    every entry in entries { result.id != entry.id and result.order > entry.order }
  }

  trimmed = name_from(typed)
  if entries.first_where(entry => is_same_name(entry.name, trimmed)) is some(namesake) {
    return Entry { ..namesake, name: trimmed, design }
  }

  if entries.size >= max_entries { fail Refusal.full }
  last = entries.map(entry => entry.order).max() else 0
  Entry { id: new_id, order: last + 1, name: trimmed, design }
}

// The entry to store in order to rename one.
pub fn renaming(entries: [Entry], id: Str, typed: Str) -> Entry {
  spec name = unicode.trim(typed)
  spec is_free = every entry in entries { entry.id == id or not is_same_name(entry.name, name) }
  claim succeeds == (is_allowed(name) and is_free and any entry in entries { entry.id == id })

  // Nothing but the name changes.
  claim if succeeds {
    result.id == id and result.name == name and any entry in entries {
      entry.id == id and result.order == entry.order and result.design == entry.design
    }
  }

  renamed = with_id(entries, id) else fail Refusal.gone
  trimmed = name_from(typed)
  if entries.any(entry => entry.id != id and is_same_name(entry.name, trimmed)) {
    fail Refusal.taken
  }

  Entry { ..renamed, name: trimmed }
}

pub fn with_id(entries: [Entry], id: Str) -> Entry? { entries.first_where(entry => entry.id == id) }

// The first entry that has this projection and this lock.
pub fn matching(entries: [Entry], design: Design) -> Entry? {
  claim (result is none) == every entry in entries { entry.design != design }
  claim if result is some(found) {
    any at in 0..entries.size {
      entries[at] == found
        and found.design == design
        and every older in 0..at { entries[older].design != design }
    }
  }

  entries.first_where(entry => entry.design == design)
}
