import ./catalog { CatalogErrand }
import ./errand { Extra }

test "a refusal names each errand by its id" {
  extra = ErrandKind.extra(Extra { number: 12, title: "Ask about parking", desk: :welfare })
  kinds = CatalogErrand.all.map(listed => ErrandKind.catalog(listed)) + [extra]
  expect "{with_ids("These:", kinds)}" == "These: {kinds.map(kind => kind.id()).join(", ")}."
}
