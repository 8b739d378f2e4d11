const robinson = Design(Standard.robinson.projection())
const square = Design(Standard.plate_carree.projection())

fn list_of(names: [Str]) -> List<Entry> {
  List.filled_by(names.size, at => {
    Entry { id: "id-{at}", order: 10 * at, name: names[at], design: robinson }
  })
}

test "a new name is trimmed, and its entry comes last" {
  expect keeping(list_of(["One", "Two"]), " \u{a0}Fair try\t", square, "new")
    == Entry { id: "new", order: 11, name: "Fair try", design: square }
  expect keeping([], "x", square, "new").order == 1
}

test "a name that isn't allowed is refused with its reason, for keeping and for renaming" {
  (typed, refusal) = each(
    ("", Refusal.blank),
    (" \u{3000} ", Refusal.blank),
    ("a".repeat(41), Refusal.too_long),
    ("robinson", Refusal.standard),
    (" PLATE CARRÉE ", Refusal.standard),
    ("Plate carre\u{301}e", Refusal.standard),
    ("yours", Refusal.own),
  )

  expect (keeping([], typed, square, "new").name catch e { e.reason }) == refusal.reason
  expect (renaming(list_of(["One"]), "id-0", typed).name catch e { e.reason }) == refusal.reason
}

test "a name's length is counted in what a reader takes for characters" {
  letter = each("a", "é", "e\u{301}", "🌍", "🇳🇿")
  expect keeping([], " {letter.repeat(40)} ", square, "new").name == letter.repeat(40)
  expect keeping([], letter.repeat(41), square, "new") fails Refusal.too_long
}

test "a name in use gives that entry the new design and spelling, in its place" {
  expect keeping(list_of(["One", "Équateur", "Three"]), "éQUATEUR", square, "new")
    == Entry { id: "id-1", order: 10, name: "éQUATEUR", design: square }
}

test "a full list refuses a new name, but not a replacement" {
  entries = list_of(["1", "2", "3", "4", "5", "6", "7", "8", "9", "10", "11", "12"])
  expect keeping(entries, "13", square, "new") fails Refusal.full
  expect keeping(entries, "12", square, "new").id == "id-11"
  expect keeping(entries[1..], "13", square, "new").id == "new"
}

test "an entry can take another spelling of its own name, but not another's" {
  entries = list_of(["Fair try", "Second"])
  expect renaming(entries, "id-1", "SECOND ") == Entry { ..entries[1], name: "SECOND" }
  expect renaming(entries, "id-1", "fair TRY") fails Refusal.taken
  expect renaming(entries, "id-2", "Third") fails Refusal.gone
}

test "a design matches the first entry that has its lock as well as its projection" {
  unlocked = Design(Standard.mollweide.projection())
  locked = Design(unlocked.map, wants_lock: true)
  var entries = list_of(["Other", "Locked", "First", "Second"])
  for at, design in [robinson, locked, unlocked, unlocked] { entries[at].design = design }
  expect matching(entries, unlocked)?.name == "First"
  expect matching(entries, locked)?.name == "Locked" and matching(entries, square) is none
}
