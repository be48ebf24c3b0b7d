// Decides which ways of typing a name count as the same one in a search.
import unicode

// Two names have the same key if they differ only in case, spaces, width or the kind of kana.
pub fn name_key(name: Str) -> Text {
  var folded = ""
  for char in name.chars { folded.add(in_usual_width(as_katakana(char))) }

  // Spaces go first, since ゛ becomes a space and a mark, which then has to join its kana.
  unicode.name_key(unicode.words(folded).join(""))
}

fn as_katakana(char: Char) -> Char {
  if char is 'ぁ'..='ゖ' | 'ゝ' | 'ゞ' { Char(u32(char) - u32('ぁ') + u32('ァ')) } else { char }
}

// NFKC of a whole name would drop more than width: ① would match 1, and a radical its kanji.
fn in_usual_width(char: Char) -> Text {
  is_width_form = char is '\u{ff00}'..='\u{ffef}'

  // NFKC changes these too, so they'd otherwise never match their forms in the other width.
  is_counterpart = char is '゛' | '゜' | '¯' | 'ㄱ'..='\u{3164}'
  if is_width_form or is_counterpart { unicode.nfkc("{char}") } else { "{char}" }
}
