// Times a booking site's traffic. It builds 5,000 routes and keeps them all, and then runs 2
// million searches on routes drawn at random. The digest of their trips goes to standard output, so
// that two builds can be compared, and the times go to the log.

import fares { Fare, Query, Route, Stay, Trip, Window }
import math { tau }
import random
import time { Date }

const route_count = 5000
const search_count = 2_000_000
const departures = 330
const longest_stay = 30
const page_size = 10

// Requests are made up a round at a time, while the clock is stopped.
const requests_per_round = 200

const first_day = Date { year: 2027, month: 1, day: 8 }

const dates: List<Date> = List.filled_by(
  departures + longest_stay + 3,
  day => Date.from_day_number(first_day.day_number() + day),
)

// What a flight's price is rounded to, in cents. A route then has under 200 prices, several hundred
// or thousands.
const price_steps = [1000, 100, 1]

fn some_feed(step: Int, edit rng: random.Rng) -> List<Fare> {
  typical = F64(20_000 + rng.below(40_000))
  peak = rng.float()
  outbound = some_flights(typical, peak, step, edit rng)
  inbound = some_flights(typical, peak, step, edit rng)
  List.filled_by(departures * longest_stay, at => {
    departs = at / longest_stay
    returns = departs + 1 + at % longest_stay
    price = if rng.below(12) == 0 { none } else { outbound[departs] + inbound[returns] }
    Fare { departs: dates[departs], returns: dates[returns], price }
  })
}

// Returns a price for each day. Flights cost most at the `peak` of the year and around weekends.
fn some_flights(typical: F64, peak: F64, step: Int, edit rng: random.Rng) -> List<Int> {
  List.filled_by(dates.size, day => {
    season = 0.25 * (tau * (F64(day) / 365.0 - peak)).cos()
    weekday = [0.15, 0.0, 0.2, 0.0, -0.1, -0.1, 0.0][day % 7]
    cents = typical * (0.9 + season + weekday + 0.2 * rng.float())
    (cents.to_int() else panic("a price is finite")) / step * step
  })
}

data Request { route: Int, query: Query, later_pages: Int, keeps_search: Bool }

fn some_request(edit rng: random.Rng) -> Request {
  Request {
    route: rng.below(route_count),
    query: some_query(edit rng),
    later_pages: if rng.below(4) == 0 { 1 + rng.below(9) } else { 0 },
    keeps_search: rng.below(5) == 0,
  }
}

fn some_query(edit rng: random.Rng) -> Query {
  match rng.below(10) {
    0..=4 => {
      months = some_window(30 + rng.below(63), edit rng)
      Query { departs: months, returns: months, stay: Stay { shortest: 7, longest: 14 } }
    }
    5..=6 => Query { departs: some_window(91, edit rng), stay: Stay { shortest: 2, longest: 3 } }
    7..=8 => {
      departs = 3 + rng.below(departures - 3)
      returns = departs + 1 + rng.below(longest_stay)
      Query { departs: around(departs), returns: around(returns) }
    }
    else => Query {}
  }
}

fn some_window(length: Int, edit rng: random.Rng) -> Window {
  first = rng.below(departures - length + 1)
  Window { first: dates[first], last: dates[first + length - 1] }
}

fn around(day: Int) -> Window { Window { first: dates[day - 3], last: dates[day + 3] } }

// It depends on every field of every trip, and on their order.
type Digest { trips: Int = 0, hash: Int = 0 }

fn Digest.add(edit self, page: [Trip]) {
  @trips += page.size
  for trip in page {
    @hash =
      @hash *% 31 +% (trip.price +% (number_of(trip.departs) <<% 20) +% number_of(trip.returns))
  }
}

fn number_of(date: Date) -> Int { date.year * 512 + date.month * 32 + date.day }

fn serve(route: Route, request: Request, edit digest: Digest) {
  if request.later_pages > 0 and request.keeps_search {
    var search = route.search(request.query)
    for _ in 0..=request.later_pages {
      page = search.more(page_size)
      digest.add(page)
      if page.size < page_size { return }
    }
  } else {
    var last: Trip? = none
    for _ in 0..=request.later_pages {
      page = route.cheapest(request.query, page_size, after: last)
      digest.add(page)
      if page.size < page_size { return }
      last = page.last()
    }
  }
}

fn main() {
  var rng = random.new(1), routes = List<Route>(), building = 0s
  for at in 0..route_count {
    feed = some_feed(price_steps[at % 3], edit rng)
    start = Clock.monotonic()
    routes.push(Route.new(feed))
    building += Clock.monotonic() - start
  }

  var digest = Digest {}, searching = 0s
  for _ in 0..search_count by requests_per_round {
    requests = List.filled_by(requests_per_round, _ => some_request(edit rng))
    start = Clock.monotonic()
    for request in requests { serve(routes[request.route], request, edit digest) }
    searching += Clock.monotonic() - start
  }

  Console.print("{digest.trips} trips, with digest {digest.hash}")
  bytes = routes.sum(route => route.byte_size()) / route_count
  Log.line("build {building.ms()} ms, search {searching.ms()} ms, {bytes} bytes a route")
}
