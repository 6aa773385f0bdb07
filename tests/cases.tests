// The owner's cases, which have to hold however the package is arranged.

import fares { Fare, Query, Route, Stay, Weekday }
import ./april { a, april, b, d, three_fares }
import ./samples { Dates, date, stay_from }

fn batch() -> List<Fare> { [b.fare(30_000), a.fare(100)] }

test "a feed is refused for its departures, then for its stays, and then for a conflict" {
  late = date(2072, 4, 9)
  faults = [
    b.fare(20_900),
    Fare { departs: april(2), returns: late, price: 30_000 },
    Fare { departs: late.with_day(2), returns: late, price: 30_000 },
  ]

  (count, expected) = each(
    (3, "the departures span 16439 days, from 2027-04-01 to 2072-04-02, and the limit is 16000"),
    (2, "the stays span 16442 lengths, from 3 to 16444 nights, and the limit is 16000"),
    (1, "the fares for 2027-04-02 to 2027-04-05 disagree"),
  )

  expect Route.new(three_fares() + faults[..count]) fails error and "{error}" == expected
}

test "once prices change, `after` goes by the last trip's price and a bookmark by its dates" {
  var route = Route.new(three_fares())
  first = route.page(Query {}, 1)
  expect first.trips == [b.at(19_900)]

  route.apply(batch())
  expect route.cheapest(Query {}, 5, after: b.at(19_900)) == [d.at(28_400), b.at(30_000)]
  expect route.page(Query {}, 5, first.bookmark).trips == [a.at(100), d.at(28_400)]
}

test "a bookmark keeps its spelling, and leaves the same dates out of another route" {
  first = Route.new(three_fares()).page(Query {}, 2)
  expect first.trips == [b.at(19_900), d.at(28_400)] and first.bookmark == "At_Fg9TaTrLa-wZUTbGQ"

  longer = Dates { departs: april(2), returns: april(6) }
  other = Route.new([b.fare(5000), longer.fare(6000), d.fare(7000)])
  expect other.page(Query {}, 5, first.bookmark).trips == [longer.at(6000)]
}

test "a copy of a route or of a search doesn't change with the original" {
  var route = Route.new(three_fares())
  kept = copy route
  route.apply(batch())
  expect route.cheapest(Query {}, 1) == [a.at(100)]
  expect kept.cheapest(Query {}, 5) == [b.at(19_900), d.at(28_400), a.at(31_900)]

  var search = kept.search(Query {})
  expect search.next() == b.at(19_900)

  var twin = copy search
  expect search.more(5) == [d.at(28_400), a.at(31_900)]
  expect twin.more(5) == [d.at(28_400), a.at(31_900)]
}

test "a fortnightly route has the same best five of 14 nights whether or not Saturday is named" {
  route = Route.new(List.filled_by(2 * 156, at => {
    (flight, nights) = (at / 2, 7 + at % 2 * 7)
    departs = stay_from(date(2027, 1, 9), 14 * flight).returns
    stay_from(departs, nights).fare(4000 * nights + 100 * (37 * flight % 50))
  }))

  departs_on: Weekday? = each(none, :saturday)
  expect route.cheapest(Query { departs_on, stay: Stay { shortest: 14, longest: 14 } }, 5) == [
    stay_from(date(2027, 1, 9), 14).at(56_000),
    stay_from(date(2028, 12, 9), 14).at(56_000),
    stay_from(date(2030, 11, 9), 14).at(56_000),
    stay_from(date(2032, 10, 9), 14).at(56_000),
    stay_from(date(2027, 11, 27), 14).at(56_100),
  ]
}

test "only a day's whole name, in lower case, names it" {
  expect Weekday.from_name("friday") == :friday
  expect Weekday.from_name(each("Friday", "fri", "")) is none
}
