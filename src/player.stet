// What the orchestra knows about a player.
import json { Json }
import unicode

// The name of an instrument or a section. Only one spelling is accepted, since a player who plays
// "Flute" would otherwise never be called for "flute".
pub type Label = Text
  where is_label(it), "must be 1 to 40 characters in lower case, with no space at either end"

fn is_label(text: Str) -> Bool {
  1 <= text.char_count() <= 40 and text == unicode.lower(text) and text == unicode.trim(text)
}

pub type Name = Text
  where not it.is_blank() and it.char_count() <= 200, "must be 1 to 200 characters"

pub type Phone = Text where it.char_count() <= 40, "must be at most 40 characters"
pub type Instruments = List<Label> where 1 <= it.size <= 16, "must list 1 to 16 instruments"

// The lowest rank sits first.
pub type Rank = Int where 1 <= it <= 10_000
pub type WeeklyCap = Int where 0 <= it <= 100

pub type Role = member | substitute

pub data Player {
  name: Name,
  role: Role,
  section: Label,
  rank: Rank,
  instruments: Instruments,
  weekly_cap: WeeklyCap,
  phone: Phone = "",
}

pub Player is Json
