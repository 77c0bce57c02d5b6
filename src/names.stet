// Refuses two names that a reader could take for one, by Unicode's rules.
import unicode
import ./word { Word }

// The names that have been read so far, each where it was first written.
pub type Names { by_look: Map<Text, Word>, washouts_by_letters: Map<Text, Word> }

pub fn Names.new() -> Names { Names { by_look: Map(), washouts_by_letters: Map() } }

// Portions wash away together by name, so names that look the same have to be the same.
pub fn Names.admit(edit self, name: Word) -> Text {
  first = @by_look.get_or_insert(look_of(name.text), name)
  if first.text != name.text {
    fail name.mistake("this name looks like the one on line {first.line}, but has other characters")
  }

  name.text
}

// Flood and flood are likely to be meant as one washout, while W and w may well be two loads.
pub fn Names.admit_washout(edit self, name: Word) -> Text {
  admitted = @admit(name)
  first = @washouts_by_letters.get_or_insert(letters_of(name.text), name)
  if first.text != name.text {
    fail name.mistake(
      "this name differs from the one on line {first.line} only in capital and small letters"
    )
  }

  admitted
}

// Turkish pairs I with ı and İ with i, where other languages pair I with i, so all four count as i.
// The key has İ as an i and a dot above, which other accents may come between.
fn letters_of(name: Str) -> Text {
  key = unicode.nfd(unicode.name_key(look_of(name))).replace("ı", "i")
  unicode.graphemes(key)
    .map(letter => if letter.has('i') { letter.replace("\u{307}", "") } else { copy letter })
    .join("")
}

// Leaves out what can't be seen, and writes each accent and ligature in one way.
fn look_of(name: Str) -> Text {
  seen = unicode.split_where(name, char => char.is_space() or unicode.is_default_ignorable(char))
  unicode.nfkc(seen.join(""))
}
