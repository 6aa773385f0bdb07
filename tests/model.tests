// Compares the package with a plain filter and sort.

import fares { Fare, Price, Query, Route, RouteError, Stay, Trip, Weekday }
import random
import time
import ./plain {
  plain_after, plain_changed, plain_conflict, plain_search, plain_span_error, plain_unseen,
}
import ./samples { calendar, day, days, fare, trip }

// Slopes put each block's minimum at its edge, often just outside the query.
type Prices = flat | few | many | rising | falling | mostly_sold_out

fn price(prices: Prices, departs: Int, nights: Int, edit rng: random.Rng) -> Price? {
  if rng.chance(if prices is :mostly_sold_out { 0.98 } else { 0.1 }) { return none }
  match prices {
    :flat => 100
    :few | :mostly_sold_out => rng.below(5)
    :many => rng.below(1 << 40)
    :rising => 3 * departs + 2 * nights
    :falling => 100_000 - departs - 5 * nights
  }
}

// Each test that uses this runs twice, and the fare makes its band too large for a sheet.
fn maybe_a_distant_fare() -> List<Fare> { each([], [fare(600, 603, 3)]) }

// Returns a range that may stick out of 0..size, and is often all of it.
fn some_range(size: Int, edit rng: random.Rng) -> (Int, Int) {
  if rng.chance(0.3) { return (0, size) }
  (a, b) = (rng.below(size + 4) - 2, rng.below(size + 4) - 2)
  (min(a, b), max(a, b))
}

fn some_query(count: Int, stays: Int, edit rng: random.Rng) -> Query {
  departs = some_range(count, edit rng)
  returns = some_range(count + stays, edit rng)
  stay = some_range(stays, edit rng)
  Query {
    departs: days(departs.0, departs.1),
    returns: days(returns.0, returns.1),
    stay: Stay { shortest: max(stay.0, 0), longest: max(stay.1, 0) },
  }
}

// Names the day of the departure, of the return, or of both.
fn on_some_days(query: Query, edit rng: random.Rng) -> Query {
  (departs_on, returns_on) = (Weekday.all[rng.below(7)], Weekday.all[rng.below(7)])
  match rng.below(3) {
    0 => Query { ..query, departs_on }
    1 => Query { ..query, returns_on }
    else => Query { ..query, departs_on, returns_on }
  }
}

// Asks for pages of random sizes until one is short.
fn all_pages(route: Route, query: Query, edit rng: random.Rng) -> List<Trip> {
  var search = route.search(query), trips = List<Trip>()
  loop {
    count = rng.below(12)
    page = search.more(count)
    expect page.size <= count
    trips.extend(page)
    if page.size < count { return trips }
  }
}

test "a small calendar's pages are the plain search's trips" (seed: u32, prices: Prices) {
  var rng = random.new(seed)
  (count, stays) = (1 + rng.below(50), 1 + rng.below(36))
  var all = calendar(count, stays, (departs, nights) => price(prices, departs, nights, edit rng))
  all.extend(maybe_a_distant_fare())
  rng.shuffle(edit all)
  permitted = Stay { shortest: rng.below(4), longest: stays - rng.below(2) * rng.below(stays) }
  route = Route.new(all, permitted)
  for _ in 0..6 {
    query = some_query(count, stays, edit rng)
    expect all_pages(route, query, edit rng) == plain_search(all, permitted, query)
    on_days = on_some_days(query, edit rng)
    expect all_pages(route, on_days, edit rng) == plain_search(all, permitted, on_days)
  }
}

test "pages that resume after their last trip are the plain search's trips" (
  seed: u32,
  prices: Prices,
) {
  var rng = random.new(seed)
  all = calendar(40, 20, (departs, nights) => price(prices, departs, nights, edit rng))
    + maybe_a_distant_fare()
  route = Route.new(all)
  var query = some_query(40, 20, edit rng)
  if each(false, true) { query = on_some_days(query, edit rng) }
  var trips = List<Trip>()
  loop {
    page = route.cheapest(query, 1 + rng.below(40), after: trips.last())
    if page.is_empty() { break }
    trips.extend(page)
    expect trips.size <= all.size
  }

  expect trips == plain_search(all, Stay {}, query)
}

test "a search can resume after a trip that the route doesn't have" {
  all = calendar(18, 5, (departs, nights) => if departs == 3 {
    none
  } else {
    2 + (departs + nights) % 2 * 2
  }) + maybe_a_distant_fare()

  permitted = Stay { shortest: 2 }
  route = Route.new(all, permitted)
  query = each(Query {}, Query { departs_on: :monday }, Query { returns_on: :friday })
  in_order = plain_search(all, permitted, query)
  departs = each(-20_000, -1, 0, 3, 15, 16, 17, 18, 20_000)
  for nights in [-20_000, 0, 1, 2, 3, 4, 5, 20_000] {
    for cents in [0, 2, 3, 4, 5, Int.max_value()] {
      last = trip(departs, departs + nights, cents)
      expect route.search(query, after: last).list() == plain_after(in_order, last)
    }
  }
}

// Only a wide query starts at the upper levels, and scattered fares make a wide band cheaply.
test "a wide, sparse calendar's pages are the plain search's trips" (seed: u32, prices: Prices) {
  var rng = random.new(seed), dates = Set<(Int, Int)>()
  (count, stays) = try rng.choice([(130, 130), (330, 270), (1200, 20), (20, 1200), (512, 128)])
  for _ in 0..500 { dates.add((rng.below(count), rng.below(stays))) }
  all = dates.map(
    ((departs, nights)) => fare(departs, departs + nights, price(prices, departs, nights, edit rng))
  )
  route = Route.new(all)
  for _ in 0..6 {
    query = some_query(count, stays, edit rng)
    expect all_pages(route, query, edit rng) == plain_search(all, Stay {}, query)
    on_days = on_some_days(query, edit rng)
    expect all_pages(route, on_days, edit rng) == plain_search(all, Stay {}, on_days)
  }
}

test "a full year with four-byte codes gives the plain search's trips" {
  var rng = random.new(1)
  all = calendar(366, 270, (departs, nights) => price(:many, departs, nights, edit rng))
  route = Route.new(all)
  expect Set.of(all.filter_map(one => one.price)).size > 65_536
  expect route.byte_size() > 4 * all.size + 4 * 65_536
  for query in [Query {}, Query { departs: days(3, 360), returns: days(100, 500) }] {
    expect all_pages(route, query, edit rng) == plain_search(all, Stay {}, query)
  }
}

test "each trip from a search that was kept fits its query" (seed: u32, prices: Prices) {
  var rng = random.new(seed)
  all = calendar(50, 20, (departs, nights) => price(prices, departs, nights, edit rng))
    + maybe_a_distant_fare()
  query = some_query(50, 20, edit rng)
  route = Route.new(all)
  var search = route.search(query)
  while search.next() is some(first) {
    for each_trip in [first] + search.more(rng.below(20)) {
      (departs, returns) = (each_trip.departs, each_trip.returns)
      expect query.departs.first <= departs <= query.departs.last
      expect query.returns.first <= returns <= query.returns.last
      expect query.stay.shortest <= time.days_between(departs, returns) <= query.stay.longest
    }
  }
}

// With many prices, each minimum's code is split between two tables.
test "a full year's first pages are the plain search's trips" {
  prices = each(Prices.all)
  var rng = random.new(2)
  all = calendar(330, 30, (departs, nights) => price(prices, departs, nights, edit rng))
  route = Route.new(all)
  for _ in 0..8 {
    query = some_query(330, 30, edit rng)
    var search = route.search(query), kept = List<Trip>(), resumed = List<Trip>()
    for _ in 0..10 {
      kept.extend(search.more(10))
      resumed.extend(route.cheapest(query, 10, after: resumed.last()))
    }

    expected = plain_search(all, Stay {}, query)
    expect kept == expected.first_items(100) and resumed == kept
  }
}

test "a search resumes after each corner of the largest sheet" {
  cents = each(5, 6, 7)
  all = [
    fare(0, 0, 6),
    fare(0, 127, 6),
    fare(1, 1, 6),
    fare(511, 511, 6),
    fare(511, 638, 6),
    fare(9, 9, 7),
  ]
  in_order = plain_search(all, Stay {}, Query {})
  for (departs, returns) in [
    (0, 0),
    (0, 127),
    (0, 128),
    (511, 511),
    (511, 638),
    (511, 639),
    (512, 512),
  ] {
    last = trip(departs, returns, cents)
    expect Route.new(all).cheapest(Query {}, 9, after: last) == plain_after(in_order, last)
  }
}

type Few = Int where 0 <= it < 4

test "a feed with repeats is refused for its first conflict, in date order or not" (
  repeats: List<(Few, Few, Few?)>,
  shortest: Few,
) {
  var all =
    repeats.map(((departs, returns, cents)) => fare(departs, returns, cents.map(n => Price(n))))
  if each(false, true) { all.sort_by(one => (one.departs, one.returns)) }
  permitted = Stay { shortest }
  if plain_conflict(all, permitted) is some(first) {
    expect Route.new(all, permitted) fails :conflicting_fares(departs, returns)
      and (departs, returns) == (first.departs, first.returns)
  } else {
    var expected = plain_search(all, permitted, Query {})
    expected.dedup()
    expect Route.new(all, permitted).search(Query {}).list() == expected
  }
}

// Its fares are mostly on the calendar or just off it. A few are far enough to need a large band,
// or to go past the limit on departures.
fn some_batch(count: Int, stays: Int, prices: Prices, edit rng: random.Rng) -> List<Fare> {
  List.filled_by(rng.below(60), _ => {
    far = if rng.chance(0.02) { [600, 15_990, -15_990][rng.below(3)] } else { 0 }
    (departs, nights) = (far + rng.below(count + 6) - 3, rng.below(stays + 4) - 2)
    cents = if rng.chance(0.3) { none } else { price(prices, rng.below(50), 0, edit rng) }
    fare(departs, departs + nights, cents)
  })
}

test "after any batches, a route is like one built from the latest fares" (
  seed: u32,
  prices: Prices,
) {
  var rng = random.new(seed)
  (count, stays) = (1 + rng.below(40), 1 + rng.below(20))
  var all = calendar(count, stays, (departs, nights) => price(prices, departs, nights, edit rng))
  all.extend(maybe_a_distant_fare())
  permitted = Stay { shortest: rng.below(4), longest: stays - rng.below(2) * rng.below(stays) }
  var route = Route.new(all, permitted)
  for _ in 0..5 {
    batch = some_batch(count, stays, prices, edit rng)
    first_departure = if rng.chance(0.3) { day(rng.below(count + 4) - 2) } else { none }
    latest = plain_changed(all, batch, first_departure)
    if refusal(latest, permitted) is some(expected) {
      expect route.apply(batch, first_departure) fails error and error == expected
    } else {
      route.apply(batch, first_departure)
      all = latest
    }

    fresh = Route.new(all, permitted)
    expect route.byte_size() == fresh.byte_size()
    for one in batch {
      expect route.price(one.departs, one.returns) == fresh.price(one.departs, one.returns)
    }

    for query in [Query {}, some_query(count, stays, edit rng), on_some_days(Query {}, edit rng)] {
      expect all_pages(route, query, edit rng) == plain_search(all, permitted, query)
    }
  }
}

fn refusal(all: [Fare], permitted: Stay) -> RouteError? {
  _ = Route.new(all, permitted) catch error { return error }
  none
}

// Its dates often repeat, so a far-off fare may be sold out or replaced. Some leave or come back
// over 16,000 days from the rest, and some return before they depart.
fn some_mistyped_fares(edit rng: random.Rng) -> List<Fare> {
  List.filled_by(rng.below(12), _ => {
    departs = rng.below(3) + if rng.chance(0.15) { [-17_000, 17_000][rng.below(2)] } else { 0 }
    nights = rng.below(4) - 1 + if rng.chance(0.15) { 17_000 } else { 0 }
    fare(departs, departs + nights, if rng.chance(0.4) { none } else { rng.below(3) })
  })
}

test "a refusal for a span names the first and the last of what would be on sale" (seed: u32) {
  var rng = random.new(seed), all = List<Fare>()
  permitted = Stay { shortest: rng.below(2), longest: [30, 17_000, 99_999][rng.below(3)] }
  var route = Route.new(all, permitted)
  for _ in 0..10 {
    batch = some_mistyped_fares(edit rng)
    first_departure = if rng.chance(0.3) { day(rng.below(3)) } else { none }
    latest = plain_changed(all, batch, first_departure)
    if plain_span_error(latest, permitted) is some(expected) {
      expect route.apply(batch, first_departure) fails error and "{error}" == expected
      expect Route.new(latest, permitted) fails error and "{error}" == expected
    } else {
      route.apply(batch, first_departure)
      all = latest
    }

    // As a feed, the batch may have a conflict too, but its span comes first.
    if plain_span_error(batch, permitted) is some(expected) {
      expect Route.new(batch, permitted) fails error and "{error}" == expected
    }
  }
}

// A traveler may go back, so each page goes on from the last one or from any before it.
test "a page has the best trips that weren't shown, however prices change" (
  seed: u32,
  prices: Prices,
) {
  var rng = random.new(seed)
  (count, stays) = (1 + rng.below(20), 1 + rng.below(12))
  var all = calendar(count, stays, (departs, nights) => price(prices, departs, nights, edit rng))
  all.extend(maybe_a_distant_fare())
  may_name_days = each(false, true)
  var route = Route.new(all), places: List<(Text?, List<Trip>)> = [(none, [])]
  for _ in 0..12 {
    (bookmark, shown) =
      places[if rng.chance(0.8) { places.size - 1 } else { rng.below(places.size) }]
    var query = if rng.chance(0.5) { Query {} } else { some_query(count, stays, edit rng) }
    if may_name_days and rng.chance(0.7) { query = on_some_days(query, edit rng) }
    size = rng.below(25)
    page = route.page(query, size, bookmark)
    expect page.trips == plain_unseen(plain_search(all, Stay {}, query), shown).first_items(size)
    places.push((page.bookmark, shown + page.trips))

    batch = some_batch(count, stays, prices, edit rng)
    latest = plain_changed(all, batch, none)
    if refusal(latest, Stay {}) is not none { continue }
    all = latest
    if rng.chance(0.8) { route.apply(batch) } else { route = Route.new(all) }
  }
}
