import unicode

// Each word is one letter, with the ways to type it. A search has to tell letters apart, and not
// the ways to type one.
const kana = """
  ぁ/ァ/ｧ あ/ア/ｱ ぃ/ィ/ｨ い/イ/ｲ ぅ/ゥ/ｩ う/ウ/ｳ ぇ/ェ/ｪ え/エ/ｴ ぉ/ォ/ｫ お/オ/ｵ
  か/カ/ｶ が/ガ/ｶﾞ き/キ/ｷ ぎ/ギ/ｷﾞ く/ク/ｸ ぐ/グ/ｸﾞ け/ケ/ｹ げ/ゲ/ｹﾞ こ/コ/ｺ ご/ゴ/ｺﾞ
  さ/サ/ｻ ざ/ザ/ｻﾞ し/シ/ｼ じ/ジ/ｼﾞ す/ス/ｽ ず/ズ/ｽﾞ せ/セ/ｾ ぜ/ゼ/ｾﾞ そ/ソ/ｿ ぞ/ゾ/ｿﾞ
  た/タ/ﾀ だ/ダ/ﾀﾞ ち/チ/ﾁ ぢ/ヂ/ﾁﾞ っ/ッ/ｯ つ/ツ/ﾂ づ/ヅ/ﾂﾞ て/テ/ﾃ で/デ/ﾃﾞ と/ト/ﾄ
  ど/ド/ﾄﾞ な/ナ/ﾅ に/ニ/ﾆ ぬ/ヌ/ﾇ ね/ネ/ﾈ の/ノ/ﾉ は/ハ/ﾊ ば/バ/ﾊﾞ ぱ/パ/ﾊﾟ ひ/ヒ/ﾋ
  び/ビ/ﾋﾞ ぴ/ピ/ﾋﾟ ふ/フ/ﾌ ぶ/ブ/ﾌﾞ ぷ/プ/ﾌﾟ へ/ヘ/ﾍ べ/ベ/ﾍﾞ ぺ/ペ/ﾍﾟ ほ/ホ/ﾎ ぼ/ボ/ﾎﾞ
  ぽ/ポ/ﾎﾟ ま/マ/ﾏ み/ミ/ﾐ む/ム/ﾑ め/メ/ﾒ も/モ/ﾓ ゃ/ャ/ｬ や/ヤ/ﾔ ゅ/ュ/ｭ ゆ/ユ/ﾕ
  ょ/ョ/ｮ よ/ヨ/ﾖ ら/ラ/ﾗ り/リ/ﾘ る/ル/ﾙ れ/レ/ﾚ ろ/ロ/ﾛ ゎ/ヮ わ/ワ/ﾜ ゐ/ヰ
  ゑ/ヱ を/ヲ/ｦ ん/ン/ﾝ ゔ/ヴ/ｳﾞ ゕ/ヵ ゖ/ヶ ゝ/ヽ ゞ/ヾ ヷ/ﾜﾞ ヺ/ｦﾞ
  ー/ｰ ・/･
  """

// These words mustn't match each other, a Latin letter or a digit, since they differ by more than
// width.
const near_misses = "斎 斉 高 髙 一 \u{2f00} ① ² Ⅰ é/É/ｅ\u{301} ¥/￥ ¯/￣ ㄱ/ﾡ"

// Other accents count on an i, whichever i it is, and a dot counts on any other letter.
const accented = """
  í/Í/ı\u{301}/İ\u{301} ị/Ị/ı\u{323}/İ\u{323}/Ị\u{307} í\u{307}/Í\u{307} ï ė/Ė/e\u{307} j\u{307} ş/Ş
  """

fn other_ways(ascii: Str) -> List<Text> {
  match ascii {
    "i" => ["İ", "ı", "I\u{307}", "i\u{307}", "Ｉ\u{307}"]
    "'" => ["\u{2018}", "\u{2019}"]
    "-" => ["\u{2010}", "\u{2011}", "\u{2012}", "\u{2013}", "\u{2014}", "\u{2015}", "\u{2212}"]
    else => []
  }
}

// Unicode's own lists of these two kinds, and the others that README.md lists.
fn all_ignored() -> List<Char> {
  var codes: List<Int> = [0xad, 0x200b, 0x200c, 0x200d, 0x200e, 0x200f, 0x2060, 0xfeff]
  for property in ["Cc", "Variation_Selector"] {
    ranges = unicode.property_ranges(property) else panic("Unicode has that property")
    for range in ranges.chunks(2) {
      for code in range[0]..=range[1] { codes.push(code) }
    }
  }

  codes.map(code => Char(u32(code)))
}

const ignored = all_ignored()

fn all_letters() -> List<List<Text>> {
  var found =
    "{kana} {near_misses} {accented}".words().map(word => word.split('/').map(way => "{way}"))

  // Unicode lists the full-width forms of ASCII in ASCII's order.
  for at in 0..94 {
    ways: List<Text> = ["{Char(u32('!') + u32(at))}", "{Char(u32('！') + u32(at))}"]
    capitals = ways.map(way => unicode.upper(way))
    if ways[0] == ways[0].lower_ascii() { found.push(ways + capitals + other_ways(ways[0])) }
  }

  found
}

const letters = all_letters()

test "two characters match just if they're the same letter" {
  var letter_by_key = Map<Text, Int>()
  for at, ways in letters {
    for way in ways { expect letter_by_key.get_or_insert(name_key(way), at) == at }
  }

  expect letter_by_key.size == letters.size
}

// A letter of a name, and how it's typed on arrival and in the search.
data Typed { letter: u8, saved: u8, sought: u8 }

fn type_letter(letter: u8, choice: u8) -> Text {
  ways = letters[Int(letter) % letters.size]
  spaces: List<Text> = ["", "", " ", "\u{3000}"]
  ways[Int(choice) / 4 % ways.size] + spaces[choice % 4]
}

test "a whole name matches however each of its letters is typed" (name: List<Typed>, extra: u8) {
  saved = name.map(typed => type_letter(typed.letter, typed.saved)).join("")
  sought = name.map(typed => type_letter(typed.letter, typed.sought)).join("")
  expect name_key(saved) == name_key(sought)
  expect name_key(saved + type_letter(extra, 0)) != name_key(sought)
  expect name_key(type_letter(extra, 0) + saved) != name_key(sought)
}

test "an ignored character is ignored anywhere, even inside a letter" {
  name = "ｺﾞ辻 I\u{323}\u{307}I\u{307}e\u{301}\u{323}'".char_list()
  plain = name_key(name.map(char => "{char}").join(""))
  for unseen in ignored {
    for at in 0..=name.size {
      var typed = copy name
      typed.insert(at, unseen)
      expect name_key(typed.map(char => "{char}").join("")) == plain
    }
  }
}

// The key of the releases that only ignored case, spaces, width and the kind of kana. It's written
// apart from `in_usual_form`, so that a slip in either is noticed.
fn earlier_key(name: Str) -> Text {
  var folded = ""
  for char in name.chars {
    folded.add(match char {
      'ぁ'..='ゖ' | 'ゝ' | 'ゞ' => "{Char(u32(char) + 0x60)}"
      '\u{ff00}'..='\u{ffef}' | '゛' | '゜' | '¯' | 'ㄱ'..='\u{3164}' => unicode.nfkc("{char}")
      else => "{char}"
    })
  }

  unicode.name_key(unicode.words(folded).join(""))
}

test "only the listed characters are ignored or taken for a look-alike" {
  set_time_limit(120s)
  listed = Set.of(ignored + ["i", "'", "-"].flat_map(other_ways).map(way => way.char_list()[0]))
  for code in 0..0x110000 {
    char = Char.of(u32(code)) else continue
    if listed.has(char) or unicode.category(char) is :unassigned | :private_use { continue }
    expect name_key("{char}") == earlier_key("{char}")
  }
}

// These change with what's beside them, by case, by composing or by being put in order.
const fickle =
  "iIİıｉﬁßΣςαᾳιｶコﾞ゛¯ 　’−\u{0}\u{200b}\u{fe00}\u{301}\u{307}\u{323}\u{345}\u{1100}\u{1161}"

test "look-alikes never part two names that match by case, spaces, width and kana" (
  picks: List<u8>,
) {
  choices = fickle.char_list()
  name = picks.map(pick => "{choices[Int(pick) % choices.size]}").join("")
  for typed in [earlier_key(name), unicode.upper(name), unicode.nfd(name), unicode.nfc(name)] {
    if earlier_key(typed) == earlier_key(name) { expect name_key(typed) == name_key(name) }
  }

  // A long search is only taken if its key is short enough.
  expect name_key(name).char_count() <= earlier_key(name).char_count()
}

test "a voicing mark that's typed by itself belongs to the kana before it" {
  expect name_key(each("こ゛", "コ゛", "コ\u{3099}", "こﾞ", "ｺ゛")) == name_key("ゴ")
  expect name_key(each("へ゜", "ヘ゜", "ヘ\u{309a}", "へﾟ", "ﾍ゜")) == name_key("ペ")
}
