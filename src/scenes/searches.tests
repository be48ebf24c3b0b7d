// Listing visits, and finding one by its name (rule 9).
import server/scenarios { Reply }
import ../main { real_main, save_old_visit, usual_staff, with_server, with_server_on }
import ../slip { Slip }
import ./helpers/bodies { dog_owner, solo }
import ./helpers/clients { arrive, column, front_desk }

// Each name, with the searches that have to find just that one.
const lookalike_names: List<(Text, List<Text>)> = [
  ("Yılmaz Ayşe", ["YILMAZ AYŞE"]),
  ("İpek Kaya", ["ipek kaya", "I\u{307}PEK KAYA"]),
  ("山田\u{200b}太郎", ["山田太郎"]),
  ("佐藤花子", ["\u{feff}佐藤花子"]),
  ("田中\u{0}一郎", ["田中 一郎"]),
  ("辻\u{e0100} 太郎", ["辻 太郎"]),
  ("O'Brien", ["Ｏ\u{2019}Ｂｒｉｅｎ"]),
  ("Jean-Luc", ["Ｊｅａｎ\u{2212}Ｌｕｃ"]),
]

// The last release that told those apart wrote these, with a visit for each of the names.
const files_with_lookalikes: [(Str, [u8])] = embed "../../test/saved_before_lookalikes/"

fn search(name: Str) -> Reply { front_desk().get("/visits?name={name.percent_encode()}") }

fn tickets_for(name: Str) -> List<Text> { column(search(name), "visits", "ticket") }

fn main_with_old_names() -> u8 {
  for name in ["Sato Hana", "さとう はな", "斎藤 花"] {
    save_old_visit(name, Slip([], []), stamps: 0)
  }

  real_main()
}

fn expect_lookalike_names_found() {
  for at, (name, searches) in lookalike_names {
    for typed in searches + [name] {
      expect tickets_for(typed) == ["{at + 1}"]
      expect column(search(typed), "visits", "name") == [name]
    }
  }

  expect tickets_for("Yilmaz Ayse") == [] and tickets_for("JeanーLuc") == []
}

test "reception finds a visit by name, or by paging back" with scenarios {
  with_server(() => {
    for name in ["Sato\u{3000}Hana", "Ito", "Kato"] { arrive(dog_owner.named(name)) }

    expect column(front_desk().get("/visits?name=sato+hana"), "visits", "ticket") == ["1"]
    page = front_desk().get("/visits?limit=2")
    expect column(page, "visits", "name") == ["Kato", "Ito"]
    expect column(front_desk().get("/visits?from={page.text_at("next")}"), "visits", "ticket")
      == ["1"]
  })
}

test "a search is paged, by 1 to 200 visits" with scenarios {
  with_server(() => {
    for name in ["Sato", "Ito", "SATO", "sato"] { arrive(solo.named(name)) }
    first = front_desk().get("/visits?name=sato&limit=2")
    expect column(first, "visits", "ticket") == ["4", "3"]
    last = front_desk().get("/visits?name=sato&limit=2&from={first.text_at("next")}")
    expect column(last, "visits", "ticket") == ["1"] and not last.body.contains("next")

    for (limit, status) in [(200, 200), (0, 400), (201, 400)] {
      expect front_desk().get("/visits?name=sato&limit={limit}").status() == status
    }
  })
}

test "a search ignores every kind of space, in the name and in what's typed" with scenarios {
  spaces = List
    .filled_by(0x10000, code => u32(code))
    .filter_map(code => Char.of(code))
    .filter(char => char.is_space())
  with_server(() => {
    arrive(dog_owner)
    for space in spaces { arrive(dog_owner.named("Sato{space}Hana")) }
    for name in spaces.map(space => "Sato{space}Hana") + ["SatoHana"] {
      expect search(name).int_at("visits.size") == spaces.size
    }
  })
}

test "a search ignores width and the kind of kana, but not voicing or small kana" with scenarios {
  with_server(() => {
    for name in ["ゴトウ　ジュンペイ", "ｺﾞﾄｳ ｼﾞｭﾝﾍﾟｲ", "コトウ　ジュンペイ"] {
      arrive(dog_owner.named(name))
    }

    for typed in [
      "ごとうじゅんぺい", "ごとう じゅんぺい", "ゴトウ ジュンペイ", "ｺﾞﾄｳｼﾞｭﾝﾍﾟｲ", "ｺﾞﾄｳ ｼﾞｭﾝﾍﾟｲ",
    ] {
      expect tickets_for(typed) == ["2", "1"]
      expect column(search(typed), "visits", "name") == ["ｺﾞﾄｳ ｼﾞｭﾝﾍﾟｲ", "ゴトウ　ジュンペイ"]
    }

    expect tickets_for("ことう じゅんぺい") == ["3"]
    expect tickets_for("ゴトウ") == [] and tickets_for("ゴトウ ジユンペイ") == []
  })
}

test "a search ignores width and the kind of kana in visits that were already saved"
    with scenarios {
  scenarios.run(main_with_old_names, settings: usual_staff, () => {
    expect tickets_for("ＳＡＴＯ　ｈａｎａ") == ["1"] and tickets_for("Ｓａｔｏ　Ｈａｎａ") == ["1"]
    expect tickets_for("ｻﾄｳ ﾊﾅ") == ["2"]
    expect tickets_for("斎藤花") == ["3"] and tickets_for("斉藤花") == []
  })
}

test "a search ignores the dot of an i, what's invisible and the kind of dash" with scenarios {
  with_server(() => {
    for (name, _) in lookalike_names { arrive(dog_owner.named(name)) }
    expect_lookalike_names_found()
  })
}

test "a search matches look-alikes in visits that an earlier release saved" with scenarios {
  with_server_on(files_with_lookalikes, () => { expect_lookalike_names_found() })
}

test "the longest name is found in half width, where it takes twice the characters" with scenarios {
  with_server(() => {
    arrive(dog_owner.named("ゴ".repeat(200)))
    expect tickets_for("ｺﾞ".repeat(200)) == ["1"]
    expect search("ゴ".repeat(201)).status() == 400 and search(" ").status() == 400
  })
}

test "a name is found however much that's ignored is typed with it" with scenarios {
  with_server(() => {
    for name in ["ゴ".repeat(200), "\u{1}"] { arrive(dog_owner.named(name)) }
    expect tickets_for("ゴ\u{fe00}".repeat(200)) == ["1"]
    expect tickets_for("\u{1}") == ["2"] and tickets_for("\u{1}" + " ".repeat(200)) == ["2"]
    expect tickets_for("\u{0}" + "ゴ".repeat(200)) == ["1"] and search("\u{200b}").status() == 400
  })
}
