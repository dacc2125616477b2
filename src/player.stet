// What the orchestra knows about a player.
import json { Json }
import unicode
import server/store

// The name of an instrument or a section. Only one spelling is accepted, since a player who plays
// "Flute" would otherwise never be called for "flute".
pub type Label = Text
  where is_label(it),
    "must be 1 to 40 plain characters in lower case and NFC, with single spaces between words"

fn is_label(text: Str) -> Bool {
  // A plain word is its own usual spelling. This lets the prover see that "unnamed" is a label.
  is_plain_word = text.bytes.all(byte => byte is 'a'..='z')
  1 <= text.char_count() <= 40 and (is_plain_word or text == usual_spelling(text))
}

// Texts that a reader would take for the same name have the same usual spelling. NFKC would do too
// much, since it also changes "1º violino" and ordinary Thai.
fn usual_spelling(text: Str) -> Text {
  var plain = ""
  for c in text.chars {
    match c {
      '\u{2018}' | '\u{2019}' | '\u{2bc}' => plain.push('\'')
      '\u{2010}'..='\u{2015}' => plain.push('-')
      '\u{fb00}'..='\u{fb06}' => plain.add(unicode.nfkc("{c}"))  // ligatures, such as fl
      else => if not is_hidden(c) { plain.push_char(c) }
    }
  }

  unicode.nfc(unicode.lower(unicode.words(plain).join(" ")))
}

fn is_hidden(c: Char) -> Bool {
  not c.is_space() and (c.is_unsafe_to_print() or unicode.is_default_ignorable(c))
}

pub type Name = Text
  where not it.is_blank() and it.char_count() <= 200, "must be 1 to 200 characters"

pub type Phone = Text where it.char_count() <= 40, "must be at most 40 characters"
pub type Instruments = List<Label> where 1 <= it.size <= 16, "must list 1 to 16 instruments"

// The lowest rank sits first.
pub type Rank = Int where 1 <= it <= 10_000
pub type WeeklyCap = Int where 0 <= it <= 100

pub type Role = member | substitute

pub data Player {
  name: Name,
  role: Role,
  section: Label,
  rank: Rank,
  instruments: Instruments,
  weekly_cap: WeeklyCap,
  phone: Phone = "",
}

pub Player is Json

// ## Older rows
// The first version took any spelling that was in lower case and had no space at either end.

pub type LabelV1 = Text where is_label_v1(it)

fn is_label_v1(text: Str) -> Bool {
  1 <= text.char_count() <= 40 and text == unicode.lower(text) and text == unicode.trim(text)
}

// It has no usual spelling if it's all hidden, or if its ligatures take it past 40 characters.
pub fn upgrade_label(old: LabelV1) -> Label { Label.of(usual_spelling(old)) else "unnamed" }

type InstrumentsV1 = List<LabelV1> where 1 <= it.size <= 16

data PlayerV1 {
  name: Name,
  role: Role,
  section: LabelV1,
  rank: Rank,
  instruments: InstrumentsV1,
  weekly_cap: WeeklyCap,
  phone: Phone = "",
}

pub PlayerV1 is store.Row

pub Player is store.Row {
  version = 2
  fn upgrade(take old: PlayerV1) -> Player {
    Player {
      name: old.name,
      role: old.role,
      section: upgrade_label(old.section),
      rank: old.rank,
      instruments: old.instruments.map(each => upgrade_label(each)),
      weekly_cap: old.weekly_cap,
      phone: old.phone,
    }
  }
}
