// Runs the built server with a bill that's larger than a row of the store can be, and than a
// request's usual memory. slow/longest_bill.stet has the longest that's allowed.
import ./support/one_apartment

fn main() { one_apartment.check_correction(months: 3_000) }
