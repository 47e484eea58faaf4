// Which names are one doctor. If two spellings were two doctors, each one's rest would be checked
// without the other's shifts. The tests are in ../alike_names.tests.
import unicode

const dot_above = '\u{307}'

// Names have the same key if they differ only in capitals, spaces, invisible marks, how an accent
// was typed, the apostrophe's shape or the dot on an i.
pub fn name_key(name: Str) -> Text {
  folded = unicode.name_key(without(name, c => unicode.is_default_ignorable(c)))
  var key = "", letter = ' '
  for c in unicode.nfd(without(folded, c => c.is_space())).chars {
    plain: Char = match c {
      '’' | '‘' | 'ʼ' | '´' | '`' => '\''
      'ı' => 'i'
      else => c
    }

    if unicode.mark_category(plain) is none { letter = plain }
    if not (letter == 'i' and plain == dot_above) { key.push_char(plain) }
  }

  key
}

fn without(text: Str, is_left_out: fn(Char) -> Bool) -> Text {
  var kept = ""
  for c in text.chars {
    if not is_left_out(c) { kept.push_char(c) }
  }

  kept
}

// The rule that older saves were made under, so it mustn't change along with `name_key`. It tells
// apart some names that are now one, such as E. Smith and E.Smith, and a save may have both.
fn key_in_older_saves(name: Str) -> Text {
  var plain = ""
  for c in name.chars {
    if unicode.is_default_ignorable(c) { continue }
    plain.push_char(if c.is_space() { ' ' } else if c == '’' { '\'' } else { c })
  }

  unicode.name_key(plain.words().list().join(" "))
}

// Finds the doctor whom an imported name stands for.
pub type Directory { by_key: Map<Text, Text>, by_older_key: Map<Text, Text> }

pub fn Directory.new(doctors: [Text]) -> Directory {
  Directory {
    by_key: Map.of(doctors, doctor => (name_key(doctor), doctor)),
    by_older_key: Map.of(doctors, doctor => (key_in_older_saves(doctor), doctor)),
  }
}

// If an older save has two doctors who match, a name goes to the one that it went to then.
pub fn Directory.find(self, name: Str) -> Text? {
  @by_older_key.get(key_in_older_saves(name)) else @by_key.get(name_key(name))
}

// Adds a doctor who matches none of the others.
pub fn Directory.add(edit self, doctor: Str) { @by_key[name_key(doctor)] = doctor }
