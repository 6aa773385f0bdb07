import fares { InvalidBookmark, Query, Route, Stay }
import random
import ./april { a, april_route, b, c, d, e, f }
import ./samples { calendar }

test "an unseen trip that has become the cheapest comes next, and a shown one never returns" {
  var route = april_route()
  first = route.page(Query {}, 2)
  expect first.trips == [b.at(19_900), d.at(28_400)]

  route.apply([d.fare(33_000), f.fare(10_000)])
  second = route.page(Query {}, 2, first.bookmark)
  third = route.page(Query {}, 2, second.bookmark)
  fourth = route.page(Query {}, 2, third.bookmark)
  fifth = route.page(Query {}, 2, fourth.bookmark)
  expect second.trips == [f.at(10_000), a.at(31_900)] and third.trips == [e.at(31_900)]
  expect fourth.trips.is_empty() and fifth.trips.is_empty()

  route.apply([c.fare(40_000)])
  expect route.page(Query {}, 2, fifth.bookmark).trips == [c.at(40_000)]
}

test "a bookmark works again, on a rebuilt route where a shown trip is back on sale" {
  var route = april_route()
  first = route.page(Query {}, 2)
  route.apply([b.fare(none)])
  second = route.page(Query {}, 1, first.bookmark)
  expect first.trips == [b.at(19_900), d.at(28_400)] and second.trips == [a.at(31_900)]

  rebuilt = april_route(price_of_b: 100)
  expect rebuilt.page(Query {}, 10, second.bookmark).trips == [e.at(31_900), f.at(35_000)]
  expect rebuilt.page(Query {}, 10, first.bookmark).trips
    == [a.at(31_900), e.at(31_900), f.at(35_000)]
}

test "the query and the count may differ between pages" {
  route = april_route()
  first = route.page(Query { stay: Stay { shortest: 7, longest: 14 } }, 2)
  second = route.page(Query {}, 0, first.bookmark)
  expect first.trips == [d.at(28_400), a.at(31_900)] and second.trips.is_empty()
  expect route.page(Query {}, each(10, 1 << 56), second.bookmark).trips
    == [b.at(19_900), e.at(31_900), f.at(35_000)]
}

test "an empty first page has a bookmark, which leaves nothing out" {
  empty = Route.new([]).page(Query {}, 5)
  expect april_route().page(Query {}, 1, empty.bookmark).trips == [b.at(19_900)]
}

test "text that isn't a whole bookmark is refused" {
  var route = april_route()
  first = route.page(Query {}, 2)
  route.apply([d.fare(33_000), f.fare(10_000)])
  whole = route.page(Query {}, 2, first.bookmark).bookmark

  expect route.page(Query {}, 2, "hello world!") fails InvalidBookmark {}
  for size in 0..whole.size {
    expect route.page(Query {}, 2, whole[..size]) fails InvalidBookmark {}
  }

  expect "{InvalidBookmark {}}" == "the text isn't a bookmark, or has been cut short"
}

test "a bookmark for a hundred trips of a year's route fits in a link" {
  var rng = random.new(3)
  route = Route.new(calendar(366, each(2, 31, 366), (_, _) => rng.below(90_000)))
  var page = route.page(Query {}, 10)
  for _ in 1..10 { page = route.page(Query {}, 10, page.bookmark) }
  expect page.trips == route.cheapest(Query {}, 100)[90..]
  expect page.bookmark.size <= 600
  expect page.bookmark.bytes.all(byte => byte is 'a'..='z' | 'A'..='Z' | '0'..='9' | '-' | '_')
}
