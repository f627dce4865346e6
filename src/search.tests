import ./grid { Place }

fn numbered(number: Size) -> Car {
  Car { place: Place { line: 1, column: number }, heading: :east }
}

test "takes the short way, goes round a loop once, and leaves out what isn't reached" {
  targets: List<List<Int>> = [[1, 3], [2], [3], [0, 4], [], [0]]
  var links = Links()
  for from, numbers in targets { links[numbered(from)] = numbers.map(to => numbered(to)) }

  visits = spread(links, [numbered(0), numbered(0)])
  expect visits.map((car, visit) => (car.place.column, visit.steps))
    == [(0, 0), (1, 1), (3, 1), (2, 2), (4, 2)]
  expect spread(links, []).is_empty()
}
