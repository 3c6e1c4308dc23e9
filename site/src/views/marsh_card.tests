import test_tabs { css }
import ../visits { hover, open_exhibit, place_of, touch }

test "the card describes the marsh under the pointer" with test_tabs {
  set_time_limit(5m)
  tab = open_exhibit()
  hover(tab, place_of(:platte))
  expect tab.texts(css(".marsh-card :is(h2, .role)"))
    == ["Platte River", "Essential: without it, soras have no route."]
  expect tab.has_text(css(".visitors"), "of 330 feeding places")
    and tab.has_text(css(".visitors"), "The queue has")

  hover(tab, place_of(:bigi_pan))
  expect tab.texts(css(".role")) == ["The wintering ground of the red knots."]
  hover(tab, place_of(:mingan))
  expect tab.texts(css(".marsh-card :is(label, .visitors)"))
    == ["Food 100%", "0 of 700 feeding places are taken."]
  touch(tab, place_of(:mingan))
  expect tab.texts(css(".marsh-card")) == ["Mingan Islands Drained. There's nothing to eat here."]
  expect tab.has_text(css(".advice"), "All the soras depend on Platte River.")
}
