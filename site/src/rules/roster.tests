import json
import random
import ./fixtures { roster_of, shift_on }

test "two doctors can't share a name, and none can be blank" {
  var roster = Roster()
  expect roster.add_doctor("  Zoë Adler ") == "Zoë Adler"
  expect roster.add_doctor("ZOË ADLER") fails :name_taken("Zoë Adler")
  expect roster.add_doctor(" ") fails :blank_name
  _ = roster.add_doctor("Bo")
  expect roster.rename_doctor("Bo", "zoë adler") fails :name_taken("Zoë Adler")
}

test "a doctor who is renamed keeps their shifts" {
  var roster = Roster()
  _ = roster.add_doctor("ann")
  later = roster.add_shift(shift_on("ann", 3))
  earlier = roster.add_shift(shift_on("ann", 1))
  roster.rename_doctor("ann", "Ann")
  expect roster.doctors == ["Ann"]
  expect roster.shifts_of("Ann") == [earlier, later]
}

test "no shift is left without a doctor" {
  var roster = Roster()
  expect roster.add_shift(shift_on("Ann", 0)) fails :unknown_doctor
  _ = roster.add_doctor("Ann")
  id = roster.add_shift(shift_on("Ann", 0))
  expect roster.replace_shift(id, shift_on("Bo", 0)) fails :unknown_doctor
  expect roster.remove_doctor("Ann") fails :still_has_shifts(1)
  roster.remove_shift(id)
  roster.remove_doctor("Ann")
  expect roster.doctors.is_empty()
}

test "a rename can't merge two doctors, even in a save that has their names alike" {
  saved = json.encode(roster_of([shift_on("ann", 0), shift_on("Bo", 1)])).replace("Bo", "Ann")
  var roster = json.decode<Roster>(saved)
  expect roster.rename_doctor("ann", "Ann") fails :name_taken("Ann")
}

fn are_one_doctor(first: Str, second: Str) -> Bool {
  var roster = Roster()
  _ = roster.add_doctor(first) catch _ { panic("the name isn't blank") }
  _ = roster.add_doctor(second) catch _ { return true }
  false
}

// Each row has the ways to write one piece of a name. No two rows are alike.
const spellings: List<List<Text>> = [
  ["'", "’", "‘", "ʼ", "´", "`"],
  ["i", "I", "ı", "İ", "i\u{307}", "I\u{307}"],
  ["í", "Í", "i\u{301}", "ı\u{301}", "İ\u{301}"],
  ["ị", "Ị", "ı\u{323}", "İ\u{323}"],
  ["ë", "Ë", "e\u{308}"],
  ["ė", "Ė"],
  ["e", "E"],
  ["ß", "ss", "SS", "s s"],
  ["l", "L"],
  ["."],
  ["-"],
]

const gaps: List<Text> = ["", "", "", " ", "  ", "\t", "\u{a0}", "\u{3000}", "\u{200b}", "\u{ad}"]

fn spelled(edit rng: random.Rng, rows: [Int]) -> Text {
  var name = "N"
  for row in rows {
    name += gaps[rng.below(gaps.size)] + spellings[row][rng.below(spellings[row].size)]
  }

  name
}

test "two names are one doctor just when they're made of the same pieces" (seed: Int) {
  var rng = random.new(seed)
  rows = List.filled_by(1 + rng.below(6), _ => rng.below(spellings.size))
  name = spelled(edit rng, rows)
  for row in 0..spellings.size {
    var other = copy rows
    other[rng.below(rows.size)] = row
    expect are_one_doctor(name, spelled(edit rng, other)) == (other == rows)
  }

  expect not are_one_doctor(name, spelled(edit rng, rows[1..]))
}

test "whatever letter a name has, it's the same doctor in capitals, and however it's composed" {
  for code in 0x20..0x2200 {
    name = "N{Char(u32(code))}n"
    for other in [unicode.upper(name), unicode.lower(name), unicode.nfd(name)] {
      expect are_one_doctor(name, other)
    }
  }
}
