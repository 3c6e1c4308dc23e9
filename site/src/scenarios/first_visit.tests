// The first visit that README.md describes.
import test_tabs { css, wait }
import ../atlas/geography { project }
import ../visits { advice, board_counts, numbers_in, open_exhibit, place_of, stranded, touch }

with test_tabs

test "draining the Platte strands soras, who are all counted, until a new marsh bridges the gap" {
  set_time_limit(5m)
  tab = open_exhibit(is_running: true)
  tab.click("Droughts")
  expect tab.texts(css(".tag.essential")) == [
    "Gulf of Fonseca", "Devils Lake", "Platte River", "Aransas", "Tamiahua Lagoon", "Orinoco Delta",
  ]

  touch(tab, place_of(:platte))
  wait(6s)
  expect tab.texts(css("tbody tr"))[0].starts_with("Sora 850 km No route")
  expect not tab.is_visible(css(".tag.essential", text: "Platte River"))
  expect advice(tab) == "The gap is too wide for soras. Choose Add, and bridge it."
  at_worst = stranded(tab)
  expect at_worst > 5000 and board_counts(tab).sum() == 100_000
  expect numbers_in(tab, css(".tag.stranded")).sum() == at_worst
  expect numbers_in(tab, css("tbody td:last-child")).sum() == at_worst

  touch(tab, project(41.3, 96.3), tool: "Add")
  wait(1s)
  expect tab.is_visible(css(".tag.essential", text: "New Marsh 1"))
  expect not tab.has_text(css("tbody"), "No route")
  expect 0 < stranded(tab) < at_worst

  // Those on the dry bed are too lean to leave it, and need its water back.
  touch(tab, place_of(:platte))
  wait(1s)
  expect stranded(tab) == 0 and tab.count(css(".tag.stranded")) == 0
}
