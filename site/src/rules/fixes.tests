import ./examples { all_of, half_of }

test "choosing a cause and place again replaces its size, and leaves the other fixes" {
  atlas = Place.group(:press(:atlas))
  chosen: List<Fix> = [
    half_of(:web_break),
    all_of(:web_break, place: atlas),
    all_of(:creases, place: atlas),
  ]
  expect choose(chosen, half_of(:web_break, place: atlas))
    == [half_of(:web_break), half_of(:web_break, place: atlas), all_of(:creases, place: atlas)]
  expect choose(chosen, all_of(:late_pages)) == [all_of(:late_pages)] + chosen
}

test "late pages can be fixed only for the whole plant or an edition" {
  editions = Dimension.edition.groups().map(group => Place.group(group))
  expect places_for(:late_pages) == [Place.plant] + editions
  expect places_for(:creases).size == 1 + 3 + 7 + 4 + 3
}
