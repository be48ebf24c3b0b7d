// Decides which ways of typing a name count as the same one in a search.
import unicode
import ./catalog { ShortText }

pub type SoughtName = Text where could_match_a_name(it)

// A search that's too long to be a name may still match one, as in half width, where ゴ is two
// characters. So its key decides, which is empty if it has only characters that are ignored.
fn could_match_a_name(typed: Str) -> Bool {
  if typed.is_blank() { return false }
  if ShortText.of(typed) is not none { return true }
  key = name_key(typed)
  key.is_empty() or ShortText.of(key) is not none
}

// Two names have the same key if they differ only in case, spaces, width, the kind of kana or the
// look-alikes that README.md lists. Those go last, so they can't part two names that match anyway.
pub fn name_key(name: Str) -> Text { without_lookalikes(in_usual_form(name)) }

fn in_usual_form(name: Str) -> Text {
  var folded = ""
  for char in name.chars { folded.add(in_usual_width(as_katakana(char))) }

  // Spaces go first, since ゛ becomes a space and a mark, which then has to join its kana.
  unicode.name_key(unicode.words(folded).join(""))
}

fn as_katakana(char: Char) -> Char {
  if char is 'ぁ'..='ゖ' | 'ゝ' | 'ゞ' { Char(u32(char) - u32('ぁ') + u32('ァ')) } else { char }
}

// NFKC of a whole name would drop more than width: ① would match 1, and a radical its kanji.
fn in_usual_width(char: Char) -> Text {
  is_width_form = char is '\u{ff00}'..='\u{ffef}'

  // NFKC changes these too, so they'd otherwise never match their forms in the other width.
  is_counterpart = char is '゛' | '゜' | '¯' | 'ㄱ'..='\u{3164}'
  if is_width_form or is_counterpart { unicode.nfkc("{char}") } else { "{char}" }
}

const dot_above = '\u{307}'

// `name` is in lower case, where İ is an i with a dot above.
fn without_lookalikes(name: Str) -> Text {
  // An accent may only meet its letter once what was between them has gone.
  var seen = ""
  for char in name.chars {
    if not is_ignored(char) { seen.push_char(plain_lookalike(char)) }
  }

  var key = "", is_on_i = false
  for char in unicode.nfd(seen).chars {
    if is_on_i and char == dot_above { continue }
    is_on_i = char == 'i' or (is_on_i and comes_before_dot(char))
    key.push_char(char)
  }

  unicode.nfc(key)
}

fn is_ignored(char: Char) -> Bool {
  is_variation_selector = char is '\u{180b}'..='\u{180d}' | '\u{180f}' | '\u{fe00}'..='\u{fe0f}'
    | '\u{e0100}'..='\u{e01ef}'
  is_variation_selector
    or unicode.category(char) is :control
    or char is '\u{ad}' | '\u{200b}'..='\u{200f}' | '\u{2060}' | '\u{feff}'
}

table plain_lookalike(char: Char) -> Char {
  'ı'                                   => 'i'
  '\u{2018}' or '\u{2019}'              => '\''
  '\u{2010}'..='\u{2015}' or '\u{2212}' => '-'
  else                                  => char
}

// NFD puts a mark that's below a letter, such as the one in ị, between an İ and its own dot.
fn comes_before_dot(mark: Char) -> Bool { unicode.nfd("{dot_above}{mark}") == "{mark}{dot_above}" }
