import test_tabs { BrowserTab, css }
import ../atlas/wetlands { Wetland }
import ../visits { hover, open_exhibit, open_paused, place_of, touch }

test "the card describes the marsh under the pointer" with test_tabs {
  set_time_limit(5m)
  tab = open_exhibit()
  hover(tab, place_of(:platte))
  expect tab.texts(css(".marsh-card :is(h2, .role)"))
    == ["Platte River", "Essential: without it, soras have no route."]
  expect tab.has_text(css(".visitors"), "of 330 feeding places")
    and tab.has_text(css(".visitors"), "The queue has")

  hover(tab, place_of(:bigi_pan))
  expect tab.texts(css(".role")) == ["The wintering ground of the red knots."]
  hover(tab, place_of(:mingan))
  expect tab.texts(css(".marsh-card :is(label, .visitors)"))
    == ["Food 100%", "0 of 700 feeding places are taken."]
  touch(tab, place_of(:mingan))
  expect tab.texts(css(".marsh-card")) == ["Mingan Islands Drained. There's nothing to eat here."]
  expect tab.has_text(css(".advice"), "All the soras depend on Platte River.")
}

fn role_shown(tab: BrowserTab, wetland: Wetland) -> Text {
  hover(tab, place_of(wetland))
  tab.texts(css(".role"))[0]
}

test "with the Platte drained, the cards count the soras that are past the gap" with test_tabs {
  set_time_limit(5m)
  tab = open_paused()
  touch(tab, place_of(:platte))
  expect role_shown(tab, :aransas)
    == "Soras are already cut off, but 1,273 of them are past the gap and still need this marsh."
  expect role_shown(tab, :tamiahua)
    == "Soras are already cut off, but 2,437 of them are past the gap and still need this marsh."
  expect role_shown(tab, :devils_lake) == "Losing this one alone would cut off no more species."
  expect role_shown(tab, :fonseca) == "Essential: without it, teal have no route."
  expect tab.texts(css(".tag.essential")) == ["Gulf of Fonseca", "Orinoco Delta"]
}
