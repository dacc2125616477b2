// How instruments and sections are spelled, in players, seats and rates alike.
//
// Stored rows are checked by this rule as they're read, and older ones are converted by it. So to
// change it, first copy it to older_labels.stet, and give Player and Seat a new version.
part older_labels

import unicode

// The name of an instrument or a section. Only one spelling is accepted, since a player who plays
// "Flute" would otherwise never be called for "flute".
pub type Label = Text
  where is_label(it),
    "must be 1 to 40 plain characters in lower case and NFC, with single spaces between words"

fn is_label(text: Str) -> Bool {
  // A plain word is its own usual spelling. This lets the prover see that "unnamed" is a label.
  is_plain_word = text.bytes.all(byte => byte is 'a'..='z')
  1 <= text.char_count() <= 40 and (is_plain_word or text == usual_spelling(text))
}

// Texts that a reader would take for the same name have the same usual spelling. It's their NFKC in
// lower case, with ASCII's punctuation in place of whatever resembles it.
fn usual_spelling(text: Str) -> Text {
  var plain = ""
  for c in unicode.lower(in_plain_forms(text)).chars {
    if not is_hidden(c) { plain.push_char(plain_mark(c) else c) }
  }

  unicode.nfc(unicode.words(plain).join(" "))
}

// Replaces ligatures, full-width letters and the like, as NFKC does. By itself that would do too
// much, since it makes an accent key into a space and an accent, and changes ordinary words.
fn in_plain_forms(text: Str) -> Text {
  var plain = ""
  for c in text.chars {
    match c {
      '\u{0}'..='\u{7f}' => plain.push_char(c)
      'ª' | 'º' => plain.push_char(c)  // as in 1º violino
      // NFKC would split each of these in two, though it's how ordinary words are spelled and
      // typed: Armenian's "ev", the Thai and Lao vowel "am", and Lao's "ho no" and "ho mo".
      '\u{587}' | '\u{e33}' | '\u{eb3}' | '\u{edc}' | '\u{edd}' => plain.push_char(c)
      else => if plain_mark(c) is some(mark) {
        plain.push_char(mark)
      } else {
        plain.add(unicode.nfkc("{c}"))
      }
    }
  }

  plain
}

// The ASCII punctuation that the character resembles, if any.
fn plain_mark(c: Char) -> Char? {
  match c {
    '`' | '\u{b4}' | '\u{2ca}' | '\u{2cb}' | '\u{384}' | '\u{1fbd}' | '\u{1fbf}' => '\''  // accents
    '\u{2b9}' | '\u{2bb}'..='\u{2bf}' | '\u{2c8}' | '\u{a78c}' => '\''  // letters
    '\u{2018}' | '\u{2019}' | '\u{201b}' | '\u{2032}' | '\u{2035}' => '\''  // quotes and primes
    '\u{201c}' | '\u{201d}' | '\u{201f}' | '\u{2033}' => '"'
    '\u{2044}' | '\u{2215}' => '/'
    '\u{2d7}' | '\u{2043}' | '\u{2212}' => '-'  // minus signs and a bullet
    else => if unicode.category(c) is :dash_punctuation { '-' } else { none }
  }
}

// `usual_spelling_v2` calls this too, so changing it would change how older rows are read. Give
// that function a copy of this one first.
fn is_hidden(c: Char) -> Bool {
  not c.is_space() and (c.is_unsafe_to_print() or unicode.is_default_ignorable(c))
}
