import ./samples { drawn }

fn seats_of(tools: [Shape], clearance: Size = 0) -> List<Seat> {
  tools.map(tool => Seat { silhouette: tool, pocket: foam.pocket(tool, clearance), clearance })
}

test "a notch lies against the tool's side, where it balances" {
  seats = seats_of([drawn("########", 5, 5)], 1)
  expect find(seats, Rect.at(0, 0, 20, 20), 2, 1) == [Rect.at(8, 3, 2, 2)]
}

test "a notch keeps away from the edge" {
  seats = seats_of([drawn("########", 5, 2)], 1)
  expect find(seats, Rect.at(0, 0, 20, 20), 2, 1) == [Rect.at(8, 3, 2, 2)]
}

test "a tool that's hemmed in gets no notch" {
  seats = seats_of([drawn("# #", 3, 1), drawn("# #", 6, 1), drawn("# #", 9, 1)])
  expect find(seats, Rect.at(0, 0, 13, 4), 2, 1)
    == [Rect.at(1, 1, 2, 2), none, Rect.at(10, 1, 2, 2)]
}

test "a notch moves aside for a tool that has nowhere else, unless it would be lost" {
  seats = seats_of([drawn("# #", 5, 1), drawn("# #", 1, 1)])
  expect find(seats, Rect.at(0, 0, 9, 4), 2, 1) == [Rect.at(6, 1, 2, 2), Rect.at(2, 1, 2, 2)]
  expect find(seats, Rect.at(0, 0, 8, 4), 2, 1) == [Rect.at(3, 1, 2, 2), none]
}

test "a notch avoids leaving a sliver beside its own pocket" {
  seats = seats_of([drawn("#...... #...... #######", 5, 5)])
  sheet = Rect.at(0, 0, 20, 10)
  expect places_for(seats, 0, sheet, 2, 2)[0] == Rect.at(7, 5, 2, 2)
  expect find(seats, sheet, 2, 2) == [Rect.at(6, 5, 2, 2)]
}

test "a tool that was passed over gets the place that a later move leaves free" {
  seats = seats_of([drawn("##", 3, 7), drawn("# #", 9, 6), drawn("# #", 1, 6), drawn("##", 8, 1)])
  expect find(seats, Rect.at(0, 0, 13, 10), 3, 1)
    == [Rect.at(5, 6, 3, 3), Rect.at(9, 3, 3, 3), Rect.at(1, 3, 3, 3), Rect.at(5, 1, 3, 3)]
}

test "a notch that another has made room for avoids a sliver too" {
  seats = seats_of([drawn("###", 3, 2), drawn("#..... ######", 2, 7)])
  expect find(seats, Rect.at(0, 0, 10, 11), 2, 2) == [Rect.at(6, 2, 2, 2), Rect.at(3, 6, 2, 2)]
}

test "half of an odd notch is rounded up, and a thin tool's only row is enough" {
  places = places_for(seats_of([drawn("####", 5, 5)]), 0, Rect.at(0, 0, 20, 20), 3, 1)
  expect places.filter(place => place.top == 2).map(place => place.left).sorted() == [4, 5, 6, 7]
  expect places.filter(place => place.left == 9).map(place => place.top).sorted() == [3, 4, 5]
}
