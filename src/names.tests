// Each word is one letter, with the ways to type it. A search has to tell letters apart, and not
// the ways to type one.
const kana = """
  ぁ/ァ/ｧ あ/ア/ｱ ぃ/ィ/ｨ い/イ/ｲ ぅ/ゥ/ｩ う/ウ/ｳ ぇ/ェ/ｪ え/エ/ｴ ぉ/ォ/ｫ お/オ/ｵ
  か/カ/ｶ が/ガ/ｶﾞ き/キ/ｷ ぎ/ギ/ｷﾞ く/ク/ｸ ぐ/グ/ｸﾞ け/ケ/ｹ げ/ゲ/ｹﾞ こ/コ/ｺ ご/ゴ/ｺﾞ
  さ/サ/ｻ ざ/ザ/ｻﾞ し/シ/ｼ じ/ジ/ｼﾞ す/ス/ｽ ず/ズ/ｽﾞ せ/セ/ｾ ぜ/ゼ/ｾﾞ そ/ソ/ｿ ぞ/ゾ/ｿﾞ
  た/タ/ﾀ だ/ダ/ﾀﾞ ち/チ/ﾁ ぢ/ヂ/ﾁﾞ っ/ッ/ｯ つ/ツ/ﾂ づ/ヅ/ﾂﾞ て/テ/ﾃ で/デ/ﾃﾞ と/ト/ﾄ
  ど/ド/ﾄﾞ な/ナ/ﾅ に/ニ/ﾆ ぬ/ヌ/ﾇ ね/ネ/ﾈ の/ノ/ﾉ は/ハ/ﾊ ば/バ/ﾊﾞ ぱ/パ/ﾊﾟ ひ/ヒ/ﾋ
  び/ビ/ﾋﾞ ぴ/ピ/ﾋﾟ ふ/フ/ﾌ ぶ/ブ/ﾌﾞ ぷ/プ/ﾌﾟ へ/ヘ/ﾍ べ/ベ/ﾍﾞ ぺ/ペ/ﾍﾟ ほ/ホ/ﾎ ぼ/ボ/ﾎﾞ
  ぽ/ポ/ﾎﾟ ま/マ/ﾏ み/ミ/ﾐ む/ム/ﾑ め/メ/ﾒ も/モ/ﾓ ゃ/ャ/ｬ や/ヤ/ﾔ ゅ/ュ/ｭ ゆ/ユ/ﾕ
  ょ/ョ/ｮ よ/ヨ/ﾖ ら/ラ/ﾗ り/リ/ﾘ る/ル/ﾙ れ/レ/ﾚ ろ/ロ/ﾛ ゎ/ヮ わ/ワ/ﾜ ゐ/ヰ
  ゑ/ヱ を/ヲ/ｦ ん/ン/ﾝ ゔ/ヴ/ｳﾞ ゕ/ヵ ゖ/ヶ ゝ/ヽ ゞ/ヾ ヷ/ﾜﾞ ヺ/ｦﾞ
  ー/ｰ ・/･
  """

// These differ by more than width from each other, or from a Latin letter or a digit.
const lookalikes = "斎 斉 高 髙 一 \u{2f00} ① ² Ⅰ é/É/ｅ\u{301} ¥/￥ ¯/￣ ㄱ/ﾡ"

fn all_letters() -> List<List<Text>> {
  var found = "{kana} {lookalikes}".words().map(word => word.split('/').map(way => "{way}"))

  // Unicode lists the full-width forms of ASCII in ASCII's order.
  for at in 0..94 {
    ways: List<Text> = ["{Char(u32('!') + u32(at))}", "{Char(u32('！') + u32(at))}"]
    capitals = ways.map(way => unicode.upper(way))
    if ways[0] == ways[0].lower_ascii() { found.push(ways + capitals) }
  }

  found
}

const letters = all_letters()

test "two characters match just if they're the same letter" {
  var letter_by_key = Map<Text, Int>()
  for at, ways in letters {
    for way in ways { expect letter_by_key.get_or_insert(name_key(way), at) == at }
  }

  expect letter_by_key.size == letters.size
}

// A letter of a name, and how it's typed on arrival and in the search.
data Typed { letter: u8, saved: u8, sought: u8 }

fn type_letter(letter: u8, choice: u8) -> Text {
  ways = letters[Int(letter) % letters.size]
  spaces: List<Text> = ["", "", " ", "\u{3000}"]
  ways[Int(choice) / 4 % ways.size] + spaces[choice % 4]
}

test "a whole name matches however each of its letters is typed" (name: List<Typed>, extra: u8) {
  saved = name.map(typed => type_letter(typed.letter, typed.saved)).join("")
  sought = name.map(typed => type_letter(typed.letter, typed.sought)).join("")
  expect name_key(saved) == name_key(sought)
  expect name_key(saved + type_letter(extra, 0)) != name_key(sought)
  expect name_key(type_letter(extra, 0) + saved) != name_key(sought)
}

test "a voicing mark that's typed by itself belongs to the kana before it" {
  expect name_key(each("こ゛", "コ゛", "コ\u{3099}", "こﾞ", "ｺ゛")) == name_key("ゴ")
  expect name_key(each("へ゜", "ヘ゜", "ヘ\u{309a}", "へﾟ", "ﾍ゜")) == name_key("ペ")
}
