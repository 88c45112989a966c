import ./examples { month }

fn turn(last: YearMonth?, number: Int, now: Str) -> OutOfTurn? {
  check_turn(last, month(number), time.parse(now) else panic("that's a time")) catch e { return e }
  none
}

expect turn(none, 1, "2026-06-15T00:00:00Z") is none
expect turn(month(2), 3, "2026-06-15T00:00:00Z") is none
expect turn(month(2), 2, "2026-06-15T00:00:00Z") == :already_issued
expect turn(month(2), 1, "2026-06-15T00:00:00Z") == :already_issued
expect turn(month(2), 4, "2026-06-15T00:00:00Z") == :earlier_month_first
expect turn(YearMonth { year: 2025, month: 12 }, 1, "2026-06-15T00:00:00Z") is none

// August can be billed from the first moment of July in Mumbai.
expect turn(month(7), 8, "2026-06-30T23:59:59+05:30") == :too_early
expect turn(month(7), 8, "2026-07-01T00:00:00+05:30") is none
