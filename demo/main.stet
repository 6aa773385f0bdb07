// A booking page in miniature. It asks for a week or two in spring, and then for more.

import fares { Fare, Query, Route, Stay, Trip, Window }
import time { Date }

const new_year = Date { year: 2027, month: 1, day: 1 }

// Stands in for an airline's feed. Midweek flights are cheaper, and some dates are sold out.
fn year_of_fares() -> List<Fare> {
  var feed = List<Fare>()
  for departs in new_year.through(Date { year: 2027, month: 12, day: 31 }) {
    for nights in 0..=60 {
      returns = departs.plus_days(nights) else panic("2028 is within the calendar")
      is_sold_out = (departs.day + nights) % 9 == 0
      price = flight_price(departs) + flight_price(returns)
      feed.push(Fare { departs, returns, price: if is_sold_out { none } else { price } })
    }
  }

  feed
}

fn flight_price(date: Date) -> Int {
  14_900 + 1500 * (date.weekday() - 3).abs() + 500 * (date.day_of_year() * 37 % 11)
}

fn print_page(title: Str, trips: [Trip]) {
  Console.print(title)
  for trip in trips {
    Console.print(
      "  {trip.departs} to {trip.returns}  ${trip.price / 100}.{(trip.price % 100).zero_pad(2)}"
    )
  }
}

fn main() {
  route = Route.new(year_of_fares(), permitted: Stay { shortest: 2, longest: 30 })

  spring = Window {
    first: Date { year: 2027, month: 3, day: 20 },
    last: Date { year: 2027, month: 6, day: 20 },
  }

  query = Query { departs: spring, returns: spring, stay: Stay { shortest: 7, longest: 14 } }
  best = route.cheapest(query, 3)
  print_page("A week or two in spring:", best)

  // The last trip shown is all that a later request needs in order to carry on.
  if best.last() is some(last) { print_page("More:", route.cheapest(query, 3, after: last)) }
}
