// What the orchestra knows about a player.
import json { Json }
import unicode
import server/store

// The name of an instrument or a section. Only one spelling is accepted, since a player who plays
// "Flute" would otherwise never be called for "flute".
pub type Label = Text
  where is_label(it),
    "must be 1 to 40 plain characters in lower case and NFC, with single spaces between words"

fn is_label(text: Str) -> Bool {
  // A plain word is its own usual spelling. This lets the prover see that "unnamed" is a label.
  is_plain_word = text.bytes.all(byte => byte is 'a'..='z')
  1 <= text.char_count() <= 40 and (is_plain_word or text == usual_spelling(text))
}

// Texts that a reader would take for the same name have the same usual spelling. It's their NFKC in
// lower case, with ASCII's punctuation in place of whatever resembles it.
fn usual_spelling(text: Str) -> Text {
  var plain = ""
  for c in unicode.lower(in_plain_forms(text)).chars {
    if not is_hidden(c) { plain.push_char(plain_mark(c) else c) }
  }

  unicode.nfc(unicode.words(plain).join(" "))
}

// Replaces ligatures, full-width letters and the like, as NFKC does. By itself that would do too
// much, since it makes an accent key into a space and an accent, and changes ordinary words.
fn in_plain_forms(text: Str) -> Text {
  var plain = ""
  for c in text.chars {
    match c {
      '\u{0}'..='\u{7f}' => plain.push_char(c)
      'ª' | 'º' => plain.push_char(c)  // as in 1º violino
      // Armenian, Thai and Lao
      '\u{587}' | '\u{e33}' | '\u{eb3}' | '\u{edc}' | '\u{edd}' => plain.push_char(c)
      else => if plain_mark(c) is some(mark) {
        plain.push_char(mark)
      } else {
        plain.add(unicode.nfkc("{c}"))
      }
    }
  }

  plain
}

// The ASCII punctuation that the character resembles, if any.
fn plain_mark(c: Char) -> Char? {
  match c {
    '`' | '\u{b4}' | '\u{2ca}' | '\u{2cb}' | '\u{384}' | '\u{1fbd}' | '\u{1fbf}' => '\''  // accents
    '\u{2b9}' | '\u{2bb}'..='\u{2bf}' | '\u{2c8}' | '\u{a78c}' => '\''  // letters
    '\u{2018}' | '\u{2019}' | '\u{201b}' | '\u{2032}' | '\u{2035}' => '\''  // quotes and primes
    '\u{201c}' | '\u{201d}' | '\u{201f}' | '\u{2033}' => '"'
    '\u{2044}' | '\u{2215}' => '/'
    '\u{2d7}' | '\u{2043}' | '\u{2212}' => '-'  // minus signs and a bullet
    else => if unicode.category(c) is :dash_punctuation { '-' } else { none }
  }
}

fn is_hidden(c: Char) -> Bool {
  not c.is_space() and (c.is_unsafe_to_print() or unicode.is_default_ignorable(c))
}

pub type Name = Text
  where not it.is_blank() and it.char_count() <= 200, "must be 1 to 200 characters"

pub type Phone = Text where it.char_count() <= 40, "must be at most 40 characters"
pub type Instruments = List<Label> where 1 <= it.size <= 16, "must list 1 to 16 instruments"

// The lowest rank sits first.
pub type Rank = Int where 1 <= it <= 10_000
pub type WeeklyCap = Int where 0 <= it <= 100

pub type Role = member | substitute

pub data Player {
  name: Name,
  role: Role,
  section: Label,
  rank: Rank,
  instruments: Instruments,
  weekly_cap: WeeklyCap,
  phone: Phone = "",
}

pub Player is Json

// ## Older rows
// The first version took any spelling that was in lower case and had no space at either end. The
// second refused only a few apostrophes, dashes and ligatures, besides hidden characters and
// accents.

pub type LabelV1 = Text where is_label_v1(it)
pub type LabelV2 = Text where is_label_v2(it)

fn is_label_v1(text: Str) -> Bool {
  1 <= text.char_count() <= 40 and text == unicode.lower(text) and text == unicode.trim(text)
}

fn is_label_v2(text: Str) -> Bool {
  is_plain_word = text.bytes.all(byte => byte is 'a'..='z')
  1 <= text.char_count() <= 40 and (is_plain_word or text == usual_spelling_v2(text))
}

fn usual_spelling_v2(text: Str) -> Text {
  var plain = ""
  for c in text.chars {
    match c {
      '\u{2018}' | '\u{2019}' | '\u{2bc}' => plain.push('\'')
      '\u{2010}'..='\u{2015}' => plain.push('-')
      '\u{fb00}'..='\u{fb06}' => plain.add(unicode.nfkc("{c}"))  // ligatures, such as fl
      else => if not is_hidden(c) { plain.push_char(c) }
    }
  }

  unicode.nfc(unicode.lower(unicode.words(plain).join(" ")))
}

// It has no usual spelling if it's all hidden, or if its ligatures take it past 40 characters.
pub fn upgrade_label_v1(old: LabelV1) -> LabelV2 {
  LabelV2.of(usual_spelling_v2(old)) else "unnamed"
}

pub fn upgrade_label_v2(old: LabelV2) -> Label { Label.of(usual_spelling(old)) else "unnamed" }

type InstrumentsV1 = List<LabelV1> where 1 <= it.size <= 16

data PlayerV1 {
  name: Name,
  role: Role,
  section: LabelV1,
  rank: Rank,
  instruments: InstrumentsV1,
  weekly_cap: WeeklyCap,
  phone: Phone = "",
}

type InstrumentsV2 = List<LabelV2> where 1 <= it.size <= 16

data PlayerV2 {
  name: Name,
  role: Role,
  section: LabelV2,
  rank: Rank,
  instruments: InstrumentsV2,
  weekly_cap: WeeklyCap,
  phone: Phone = "",
}

pub PlayerV1 is store.Row

pub PlayerV2 is store.Row {
  version = 2
  fn upgrade(take old: PlayerV1) -> PlayerV2 {
    PlayerV2 {
      name: old.name,
      role: old.role,
      section: upgrade_label_v1(old.section),
      rank: old.rank,
      instruments: old.instruments.map(each => upgrade_label_v1(each)),
      weekly_cap: old.weekly_cap,
      phone: old.phone,
    }
  }
}

pub Player is store.Row {
  version = 3
  fn upgrade(take old: PlayerV2) -> Player {
    Player {
      name: old.name,
      role: old.role,
      section: upgrade_label_v2(old.section),
      rank: old.rank,
      instruments: old.instruments.map(each => upgrade_label_v2(each)),
      weekly_cap: old.weekly_cap,
      phone: old.phone,
    }
  }
}
