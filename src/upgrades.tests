import ../share/terms { Terms }
import ./helpers { barn, versions_of }

test "an inquiry from the first release has the same people left to ask" {
  // Hugo lost the price, either before it went up or after.
  lost_it_in_time = each(true, false)
  lapsed_over: List<Topic> = if lost_it_in_time { [] } else { [:price] }
  yes = YesV1 { version: 1, topics: [:guests, :price], lapsed_over }
  saved = InquiryV1 {
    title: "Mia & Leo",
    planner_id: "ann",
    versions: versions_of([barn(), Terms { ..barn(), price: 27_000 }]),
    deciders: [
      DeciderV1 { id: "m", name: "Mia", relation: "", say: SayV1 { topics: [:date] } },
      DeciderV1 { id: "h", name: "Hugo", relation: "", say: SayV1 { topics: [:guests], yes } },
    ],
  }

  left = saved.upgraded().left_to_ask().map(person => Text(person.name)).join(" ")
  expect left == if lost_it_in_time { "Mia" } else { "Mia Hugo" }
}
