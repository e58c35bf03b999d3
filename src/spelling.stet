// Which spellings are the same name, and which names a part of one fits.
import unicode

const apostrophes: List<Text> = ["'", "’", "‘"]

// A later word follows a space or a hyphen, which may be a typeset or a non-breaking one.
const word_breaks: List<Text> = [" ", "-", "\u{2010}", "\u{2011}"]

// Two spellings are the same name if they differ only in case, spacing or the kind of apostrophe.
pub fn name_key(name: Str) -> Text { unicode.name_key(with_apostrophe(single_spaced(name), "'")) }

pub fn single_spaced(text: Str) -> Text { unicode.words(text).join(" ") }

// The name with each kind of apostrophe, ending with the name as it's written.
pub fn with_each_apostrophe(name: Str) -> List<Text> {
  if not apostrophes.any(apostrophe => name.contains(apostrophe)) { return [name] }

  var spellings = apostrophes.map(apostrophe => with_apostrophe(name, apostrophe))
  spellings.retain(spelled => spelled != name)
  spellings.push(name)
  spellings
}

// The name with each of its apostrophes written as this one.
fn with_apostrophe(name: Str, apostrophe: Str) -> Text {
  var spelled = Text(name)
  for other in apostrophes {
    if spelled.contains(other) { spelled = spelled.replace(other, apostrophe) }
  }

  spelled
}

// What's been typed of a name, ready to be tried against many keys.
pub type NamePart { start: Text, later_starts: List<Text> }

pub fn NamePart.new(typed: Str) -> NamePart {
  start = name_key(typed)
  later_starts = word_breaks.map(word_break => "{word_break}{start}")
  NamePart { start, later_starts }
}

// Whether the name with this key begins with the part, or has a later word that does.
pub fn NamePart.fits(self, key: Str) -> Bool {
  if not key.contains(@start) { return false }  // One search rules out most names.
  key.starts_with(@start) or @later_starts.any(later => key.contains(later))
}
