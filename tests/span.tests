// Feeds and batches that are refused because of a mistyped year.

import fares { Fare, Route, RouteError }
import time { Date }
import ./april { a, april, b, d, three_fares }
import ./samples { Dates, all_trips, date, stay_from }

const week_in_1927 = stay_from(date(1927, 4, 9), 7)
const week_in_2072 = stay_from(date(2072, 4, 2), 7)
const back_in_2072 = Dates { departs: april(2), returns: date(2072, 4, 9) }

test "a batch that's refused for its departures names the earliest and the latest" {
  batch = [b.fare(none), week_in_2072.fare(30_000)]
  var route = Route.new(three_fares())
  expect route.apply(batch) fails error
    and "{error}"
      == "the departures span 16439 days, from 2027-04-01 to 2072-04-02, and the limit is 16000"
  expect all_trips(route) == [b.at(19_900), d.at(28_400), a.at(31_900)]

  route.apply(batch) catch :too_many_departures(ends) {
    route.apply(batch.filter(fare => fare.departs != ends.last))
  }

  expect all_trips(route) == [d.at(28_400), a.at(31_900)]
}

test "a departure that a batch drops or sells out isn't named" {
  batch = [b.fare(none), week_in_2072.fare(30_000)]
  var route = Route.new(three_fares())
  expect route.apply(batch, first_departure: april(2)) fails error
    and "{error}"
      == "the departures span 16434 days, from 2027-04-06 to 2072-04-02, and the limit is 16000"
}

test "a batch or a feed that's refused for its stays names the shortest and the longest" {
  long = back_in_2072.fare(30_000)
  expected = "the stays span 16442 lengths, from 3 to 16444 nights, and the limit is 16000"
  var route = Route.new(three_fares())
  expect route.apply([long]) fails error and "{error}" == expected
  expect Route.new(three_fares() + [long]) fails error and "{error}" == expected
}

test "a feed's sold-out departure isn't named" {
  strays = [week_in_1927.fare(30_000), week_in_2072.fare(none)]
  expect Route.new(three_fares() + strays) fails error
    and "{error}"
      == "the departures span 36523 days, from 1927-04-09 to 2027-04-06, and the limit is 16000"
}

test "README.md's way of sending a batch again gets past several mistyped years" {
  typos = [week_in_2072, week_in_1927, stay_from(date(2207, 4, 2), 7), back_in_2072]
  var route = Route.new(three_fares())
  apply_without_typos(
    edit route,
    typos.map(dates => dates.fare(30_000)) + [b.fare(none)],
    april(30),
  )
  expect all_trips(route) == [d.at(28_400), a.at(31_900)]
}

test "README.md's way of sending a batch again gives up on a typo that the route already has" {
  var route = Route.new([week_in_2072.fare(30_000)])
  expect apply_without_typos(edit route, three_fares(), april(30)) fails :too_many_departures(_)
}

// `horizon` is the last departure that the site could be selling.
fn apply_without_typos(edit route: Route, take batch: List<Fare>, horizon: Date) {
  loop {
    route.apply(batch) catch error {
      size = batch.size
      batch.retain(fare => fare.price is none or not is_typo(fare, error, horizon))
      if batch.size == size { fail error }
      continue
    }

    return
  }
}

fn is_typo(fare: Fare, error: RouteError, horizon: Date) -> Bool {
  match error {
    :too_many_departures(ends) => {
      mistyped = if ends.last > horizon { ends.last } else { ends.first }
      fare.departs == mistyped
    }
    :too_many_stays(ends) => time.days_between(fare.departs, fare.returns) == ends.longest
    :conflicting_fares(_, _) => false
  }
}
