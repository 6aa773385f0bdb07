// The cells that lie on chosen days of the week. Departures on one day are every seventh row, and
// returns on one day are every seventh diagonal.

must only panic explicitly

import ./grid { Cell, Coordinate }

pub const week = 7

// What's left of a row or a diagonal after whole weeks.
pub type Phase = Int where 0 <= it < week

// `both` has the row's phase, and then the diagonal's.
pub type Days = rows(Phase) | diagonals(Phase) | both(Phase, Phase)

// Returns none if any day will do, both ways.
pub inline fn Days.of(row: Phase?, diagonal: Phase?) -> Days? {
  match (row, diagonal) {
    (none, none) => none
    (some(out), none) => :rows(out)
    (none, some(back)) => :diagonals(back)
    (some(out), some(back)) => :both(out, back)
  }
}

pub inline fn Days.has(self, cell: Cell) -> Bool {
  claim result == match self {
    :rows(out) => cell.row % 7 == out
    :diagonals(back) => (cell.row + cell.column) % 7 == back
    :both(out, back) => cell.row % 7 == out and (cell.row + cell.column) % 7 == back
  }

  @phase_in(cell.column) == cell.row % week
}

// Returns the phase of a column's rows that are on these days, or none if none of them is.
pub inline fn Days.phase_in(self, column: Coordinate) -> Phase? {
  match self {
    :rows(out) => out
    :diagonals(back) => (back - column).floor_mod(week)
    :both(out, back) => if (out + column) % week == back { out } else { none }
  }
}
