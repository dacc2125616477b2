// The spelling rules of earlier versions. Stored rows are still read by them, so they mustn't
// change.
part of label

// The first version took any spelling that was in lower case and had no space at either end. The
// second refused only a few apostrophes, dashes and ligatures, besides hidden characters and
// accents.

pub type LabelV1 = Text where is_label_v1(it)
pub type LabelV2 = Text where is_label_v2(it)

fn is_label_v1(text: Str) -> Bool {
  1 <= text.char_count() <= 40 and text == unicode.lower(text) and text == unicode.trim(text)
}

fn is_label_v2(text: Str) -> Bool {
  is_plain_word = text.bytes.all(byte => byte is 'a'..='z')
  1 <= text.char_count() <= 40 and (is_plain_word or text == usual_spelling_v2(text))
}

// It shares `is_hidden` with today's rule.
fn usual_spelling_v2(text: Str) -> Text {
  var plain = ""
  for c in text.chars {
    match c {
      '\u{2018}' | '\u{2019}' | '\u{2bc}' => plain.push('\'')
      '\u{2010}'..='\u{2015}' => plain.push('-')
      '\u{fb00}'..='\u{fb06}' => plain.add(unicode.nfkc("{c}"))  // ligatures, such as fl
      else => if not is_hidden(c) { plain.push_char(c) }
    }
  }

  unicode.nfc(unicode.lower(unicode.words(plain).join(" ")))
}

// It has no usual spelling if it's all hidden, or if its ligatures take it past 40 characters.
pub fn upgrade_label_v1(old: LabelV1) -> LabelV2 {
  LabelV2.of(usual_spelling_v2(old)) else "unnamed"
}

pub fn upgrade_label_v2(old: LabelV2) -> Label { Label.of(usual_spelling(old)) else "unnamed" }
