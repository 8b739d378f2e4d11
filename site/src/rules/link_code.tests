import ./samples { jagged }
import ./standards { Standard }

test "a link to any map is refused with any character wrong, added or missing, or cut short" (
  lengths: List<u8>,
  spacings: List<u8>,
  is_locked: Bool,
  place: u16,
  character: Char,
) {
  shared = Design(jagged(lengths, spacings)).with_lock(is_locked)
  text = write(shared)
  expect read(text) == shared

  at = Int(place) % text.size
  (start, end) = (text[..at], text[at + 1..])
  for damaged in ["{start}{character}{end}", "{start}{character}{text[at..]}", "{start}{end}"] {
    expect damaged == text or read(damaged) is none
  }

  expect read(start) is none and read("{text}{character}") is none
}

test "Robinson's link is refused with a letter or a digit wrong, or left out, anywhere" {
  set_time_limit(120s)
  text = write(Design(Standard.robinson.projection()))
  for at in 0..text.size {
    for other in ["A", "Q", "z", "0", "7", ""] {
      damaged = "{text[..at]}{other}{text[at + 1..]}"
      expect damaged == text or read(damaged) is none
    }

    expect read(text[..at]) is none
  }
}

test "a link is refused if two characters have changed places" {
  text = write(Design(Standard.robinson.projection()))
  for at in 0..text.size - 1 {
    swapped = "{text[..at]}{text[at + 1..at + 2]}{text[at..at + 1]}{text[at + 2..]}"
    expect swapped == text or read(swapped) is none
  }
}
