// Each list has the ways to type one piece of a name, with the usual way first.
const pieces: List<List<Text>> = [
  ["o", "O", "o\u{200b}", "\u{feff}o", "o\u{ad}", "o\u{7}"],
  ["\u{fb}", "u\u{302}", "\u{db}", "u\u{200d}\u{302}"],
  ["\u{1ec7}", "e\u{323}\u{302}", "e\u{302}\u{323}", "\u{ea}\u{323}"],
  ["\u{d53c}", "\u{1111}\u{1175}"],
  ["r a", "r  a", "r\u{a0}a", "r\ta", "r \u{200b} a"],
  ["d'", "d\u{2019}", "d\u{2018}", "d\u{2bc}"],
  ["b-", "b\u{2010}", "b\u{2011}", "b\u{2013}"],
  ["fl", "\u{fb02}", "\u{ff46}l", "\u{ff26}l", "\u{1d41f}l"],
  ["l'", "l\u{b4}", "l`", "l\u{201b}", "l\u{2032}", "l\u{ff07}"],
  ["n'", "n\u{2b9}", "n\u{2bb}", "n\u{2035}", "n\u{384}", "n\u{ff40}"],
  ["e-", "e\u{2212}", "e\u{2043}", "e\u{fe63}", "e\u{ff0d}", "e\u{207b}"],
  ["ij", "\u{133}", "\u{132}", "\u{2170}j"],
  ["1/2", "1\u{2044}2", "1\u{2215}2", "1\u{ff0f}2", "\u{bd}"],
  ["4\"", "4\u{201d}", "4\u{201c}", "4\u{2033}", "\u{ff14}\u{ff02}"],
  ["\u{30d4}", "\u{ff8b}\u{ff9f}"],
  ["\u{516b}", "\u{2f0b}"],
]

type Piece = Int where 0 <= it < 16
type Way = Int where 0 <= it < 6
type Typing = List<(Piece, Way)> where 1 <= it.size <= 6

fn as_typed(typing: Typing) -> Text {
  typing.map(((piece, way)) => pieces[piece][way % pieces[piece].size]).join("")
}

fn as_usual(typing: Typing) -> Text { typing.map(((piece, _)) => pieces[piece][0]).join("") }

test "of all the ways to type a label, just one is accepted" (typing: Typing) {
  (typed, usual) = (as_typed(typing), as_usual(typing))
  expect Label.of(usual) is not none
  expect Label.of(typed) is none or typed == usual
}

test "an older row's label is read in its usual spelling" (typing: Typing) {
  (typed, usual) = (as_typed(typing), as_usual(typing))
  if LabelV1.of(typed) is some(old) { expect upgrade_label_v2(upgrade_label_v1(old)) == usual }
  if LabelV2.of(typed) is some(old) { expect upgrade_label_v2(old) == usual }
}

test "the usual spelling of any text is left as it is" (text: Text) {
  expect usual_spelling(usual_spelling(text)) == usual_spelling(text)
}

test "no character can hide in a label, or be spelled in two ways" {
  for code in 0..0x110000 {
    c = Char.of(u32(code)) else continue
    if unicode.category(c).label is "Cn" | "Co" and not unicode.is_default_ignorable(c) { continue }

    text = "a{c}b"
    expect Label.of(usual_spelling(text)) is not none
    if Label.of(text) is none { continue }

    expect c == ' ' or not (c.is_space() or c.is_unsafe_to_print())
    expect not unicode.is_default_ignorable(c)
    expect unicode.nfd(text) == text or Label.of(unicode.nfd(text)) is none

    // Unicode says which characters are dashes, and which are other forms of plainer ones.
    expect c == '-' or unicode.category(c).label != "Pd"
    expect unicode.nfkc(text) == text or "ªºำຳໜໝև".contains("{c}")
  }
}

test "instruments can be named in other languages" {
  for name in [
    "flöte", "flûte", "1º violino", "2ª viola", "clarinet in b♭", "e♭ clarinet", "piano/celesta",
    "скрипка", "尺八", "コーラングレ", "รำมะนา", "ລຳໂພງ", "सारंगी", "թավջութակ և տավիղ",
  ] {
    expect Label.of(name) is not none
  }
}
