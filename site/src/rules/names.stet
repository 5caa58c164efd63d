// What counts as a name or a reason, and when two names are one.
import unicode

pub type Name = Text where not it.is_blank(), "This can't be blank."

// A reason that's all invisible characters is as blank as one that's all spaces.
pub type Reason = Text
  where not it.is_blank() and not as_it_reads(it).is_empty(), "This can't be blank."

// This tells more names apart than `is_same_name` does.
pub fn is_same_spelling(one: Str, other: Str) -> Bool {
  unicode.name_key(one) == unicode.name_key(other)
}

pub fn is_same_name(one: Str, other: Str) -> Bool { name_key(one) == name_key(other) }

// Case, spaces and invisible characters don't make a second supplier, or a second kind of goods.
// Nor does an apostrophe, as for the glottal stop in Vava'u.
pub fn name_key(name: Str) -> Text { without_apostrophes(as_it_reads(unicode.name_key(name))) }

fn without_apostrophes(name: Str) -> Text {
  var kept = ""
  for letter in name.chars {
    if not is_apostrophe(letter) { kept.push_char(letter) }
  }

  kept
}

// The apostrophe, and the marks that are typed for one. README.md lists them.
fn is_apostrophe(letter: Char) -> Bool {
  match letter {
    '\'' | '‘' | '’' | '\u{201b}' | '\u{ff07}' => true           // Single quotation marks.
    '`' | '\u{b4}' | '\u{2ca}' | '\u{2cb}' | '\u{ff40}' => true  // Accents on their own.
    '\u{2032}' | '\u{2035}' | '\u{2b9}' | '\u{2c8}' => true      // Primes, and the stress mark.
    '\u{2bb}'..='\u{2bf}' | '\u{a78b}' | '\u{a78c}' => true      // Letters such as the ʻokina.
    else => false
  }
}

fn as_it_reads(name: Str) -> Text {
  var kept = ""
  for letter in name.chars {
    if letter.is_space() or unicode.is_default_ignorable(letter) { continue }
    kept.push_char(letter)
  }

  kept
}
