// What's due for one month: a column for each head, and in it a row for each apartment. Both go by
// position in the Society. Lines are built only on request, since most past months need none.
import time { YearMonth }
import ./bill {
  Adjustment, Exemption, Line, Part, PercentWorking, RateWorking, ShareWorking, Working,
}
import ./bylaws
import ./charge { Charges }
import ./field { Hundredths, Value }
import ./head { Terms }
import ./money { Amount, Money }
import ./share { Weight }
import ./society { Reason, Society, Unbillable }

type Standing = not_billed | exempt(Exemption) | pays(Weight)

fn Standing.weight(self) -> Weight {
  if self is :pays(weight) { weight } else { 0 }
}

// `bases` has the positions of the heads that this one is a percentage of.
data Column { terms: Terms, bases: List<Int>, standings: List<Standing>, charges: Charges }

// A column is none if its head isn't charged that month. `order` is the order of a bill's lines.
pub type Sheet {
  society: read Society,
  pub readonly month: YearMonth,
  pub readonly order: List<u32>,
  columns: List<Column?>,
}

pub fn work_out(society: Society, month: YearMonth) -> Sheet {
  claim if succeeds { result.is_for(society, month) and result.is_right() }

  order = head.order(society.heads, month) else panic("a circle of percentages is never saved")
  columns: List<Column?> = List.filled_by(society.heads.size, _ => none)
  var sheet = Sheet { society, month, order, columns }
  var is_done = List.filled(society.heads.size, false)
  for at, position in order {
    invariant every j in 0..at {
      order[j] < is_done.size and is_done[order[j]] and every i in 0..j { order[i] != order[j] }
    }

    invariant every p, it in sheet.columns {
      if is_done[p] { fits(it, society, month, p) } else { it is none }
    }

    invariant every it in sheet.columns {
      if it is some(column) {
        (every base in column.bases { 0 <= base < is_done.size and is_done[base] })
          and column.adds_up(sheet.columns)
      }
    }

    // The graph library's claims don't say enough to prove these two checks.
    if is_done[position] { panic("a head is in the order once") }
    (name, head) = society.heads[position]
    if head.terms.at(month) is some(terms) and terms.method is not :stopped {
      column = sheet.column(terms) catch reason { fail Unbillable { month, head: name, reason } }
      if not column.bases.all(base => is_done[base]) { panic("a percentage follows its lines") }

      proof {
        prove every it in sheet.columns {
          if it is some(earlier) {
            earlier.adds_up(sheet.columns.with_item_at(position, column))
          }
        }
      }

      sheet.columns[position] = column
    }

    is_done[position] = true
  }

  sheet
}

pub spec fn Sheet.is_for(self, society: Society, month: YearMonth) -> Bool {
  identical(@society, society) and @month == month
}

// Whether each head is in the order once, and has the column that the bylaws give it.
pub spec fn Sheet.is_right(self) -> Bool {
  @columns.size == @society.heads.size
    and (every j, position in @order {
      position < @columns.size and every i in 0..j { @order[i] != position }
    })
    and (every p in 0..@columns.size {
      any position in @order { Int(position) == p }
    })
    and every p, it in @columns {
      fits(it, @society, @month, p) and (if it is some(column) { column.adds_up(@columns) })
    }
}

spec fn fits(found: Column?, society: Society, month: YearMonth, position: Int) -> Bool {
  terms = bylaws.terms(society, month, position) else return found is none
  found is some(column) and identical(column.terms, terms) and column.is_right(society, month)
}

spec fn Column.is_right(self, society: Society, month: YearMonth) -> Bool {
  head.are_bases(@bases, society.heads, @terms)
    and @standings.size == society.apartments.size
    and (every row, it in @standings { it.is_right(society, month, row, @terms) })
    and @charges.follow(@terms, @standings.map(it => it.weight()))
}

// An apartment that's billed pays unless it's exempt, and pays by its own details.
spec fn Standing.is_right(
  self,
  society: Society,
  month: YearMonth,
  row: Int,
  terms: Terms,
) -> Bool {
  if not bylaws.is_billed(society, month, row) { return self is :not_billed }
  if bylaws.is_exempt(society, month, row, terms) {
    return self is :exempt(reason) and bylaws.is_reason(society, month, row, terms, reason)
  }

  self is :pays(weight) and match terms.method {
    :rate(by) => bylaws.has_units(society, month, row, by.per, weight)
    :share(by) => bylaws.has_units(society, month, row, by.by, weight)
    :percent(_) | :stopped => true
  }
}

// Whether a percentage is of the sum of each payer's own lines in these columns.
spec fn Column.adds_up(self, columns: [Column?]) -> Bool {
  @terms.method is not :percent(_) or every row, it in @standings {
    if it is :pays(weight) { weight == @bases.sum(base => paise_in(columns, base, row)) }
  }
}

spec fn paise_in(columns: [Column?], position: Int, row: Int) -> Int {
  if columns.get(position) is some(some(column)) and column.charges.amounts.get(row) is some(it) {
    it.units
  } else {
    0
  }
}

fn Sheet.column(self, terms: Terms) -> Column {
  claim if succeeds {
    identical(result.terms, terms) and result.is_right(@society, @month)
  }

  claim if succeeds { result.adds_up(@columns) }

  bases = head.base_positions(@society.heads, terms)
  var standings = List<Standing>()
  for row in 0..@society.apartments.size {
    // Each standing so far keeps to the bylaws, and a percentage's weight is the sum of its lines.
    invariant every i, it in standings {
      it.is_right(@society, @month, i, terms)
        and if it is :pays(weight) and terms.method is :percent(_) {
          weight == bases.sum(base => paise_in(@columns, base, i))
        }
    }

    standings.push(@standing(terms, bases, row))
  }

  weights = standings.map(it => it.weight())

  charges = charge.charge(terms, weights) catch e {
    fail match e {
      :nobody_pays => Reason.nobody_pays
      :cap_too_low => Reason.cap_too_low
      :too_large => Reason.too_large
    }
  }

  Column { terms, bases, standings, charges }
}

fn Sheet.standing(self, terms: Terms, bases: [Int], row: Int) -> Standing {
  claim if succeeds { result.is_right(@society, @month, row, terms) }
  claim if succeeds and result is :pays(weight) and terms.method is :percent(_) {
    weight == bases.sum(base => paise_in(@columns, base, row))
  }

  apartment = @society.apartments[row].1
  if not apartment.is_billed(@month) { return :not_billed }
  if @exemption(terms, row) is some(exemption) { return :exempt(exemption) }

  :pays(match terms.method {
    :rate(by) => @weight(row, by.per)
    :share(by) => @weight(row, by.by)
    :percent(_) | :stopped => bases.sum(base => @amount(base, row).units)
  })
}

// A flag that has no value matters only if nothing else exempts the apartment.
fn Sheet.exemption(self, terms: Terms, row: Int) -> Exemption? {
  claim if succeeds {
    (result is not none) == bylaws.is_exempt(@society, @month, row, terms)
  }

  claim if succeeds and result is some(it) { bylaws.is_reason(@society, @month, row, terms, it) }

  (id, apartment) = @society.apartments[row]
  if terms.exempt_apartments.has(id) { return Exemption {} }

  var missing: Text? = none
  for flag in terms.only_if {
    value = @society.detail(apartment, flag, @month)
    if value is some(:flag(false)) { return Exemption { flag, value: false } }
    if value is none { missing = flag }
  }

  for flag in terms.exempt_if {
    value = @society.detail(apartment, flag, @month)
    if value is some(:flag(true)) { return Exemption { flag, value: true } }
    if value is none { missing = flag }
  }

  if missing is some(flag) { fail Reason.missing_detail(id, flag) }
  none
}

const one = Hundredths(1).units

fn Sheet.weight(self, row: Int, field: Text?) -> Weight {
  match @detail(row, field else return one) {
    :number(quantity) => quantity.units
    :flag(is_set) => if is_set { one } else { 0 }
  }
}

fn Sheet.detail(self, row: Int, field: Str) -> Value {
  (id, apartment) = @society.apartments[row]
  @society.detail(apartment, field, @month) else fail Reason.missing_detail(id, field)
}

pub fn Sheet.amounts(self, position: Int) -> List<Amount> {
  claim if @is_right() {
    result.size == @society.apartments.size
      and every row, amount in result { amount.units == @due(position, row) }
  }

  @columns[position]?.charges.amounts else List.filled(@society.apartments.size, Amount(0))
}

// What each apartment's lines come to.
pub fn Sheet.totals(self) -> List<Money> {
  claim result.size == @society.apartments.size
  claim if @is_right() {
    every row, total in result { total.units == @total_due(row) }
  }

  List.filled_by(@society.apartments.size, row => {
    @columns.sum(it => if it is some(column) {
      Money(column.charges.amounts[row])
    } else {
      Money(0)
    })
  })
}

pub fn Sheet.amount(self, position: Int, row: Int) -> Amount {
  claim result.units == @due(position, row)

  if @columns[position] is some(column) { column.charges.amounts[row] } else { 0 }
}

// Returns none if the head isn't charged that month, or the apartment isn't billed.
pub fn Sheet.line(self, position: Int, row: Int) -> Line? {
  claim if @is_right() { (result is not none) == @has_line(position, row) }
  claim if @is_right() and result is some(line) { @is_line(position, row, line) }
  claim if @is_right() and result is none { @due(position, row) == 0 }

  column = try @columns[position]
  (name, head) = @society.heads[position]
  (cap, whole_rupees, working): (Amount?, Bool, Working) = match column.standings[row] {
    :not_billed => return none
    :exempt(exemption) => (none, false, :exempt(exemption))
    :pays(weight) => (column.terms.cap, column.terms.whole_rupees, @working(column, row, weight))
  }

  // Proving the working's two halves apart is much quicker.
  prove if @is_right() {
    working.gives(column.charges.amounts[row], cap, whole_rupees)
  } by {
    cases column.terms.method
  }

  // The first half was that the working gives the amount. This one is that its figures are true.
  prove if @is_right() { @is_working(position, row, working, cap, whole_rupees) } by {
    cases column.terms.method
  }

  Line { head: name, label: head.label, amount: @amount(position, row), cap, whole_rupees, working }
}

fn Sheet.working(self, column: Column, row: Int, weight: Weight) -> Working {
  before_cap = charge.before_cap(column.terms, weight) else panic("it has been charged")
  match column.terms.method {
    :rate(by) => :rate(RateWorking {
      rate: by.rate,
      per: by.per,
      quantity: Hundredths.units(weight),
      before_cap,
    })
    :share(by) => {
      pool = column.charges.pool else panic("a share has a pool")
      :share(ShareWorking {
        total: by.total,
        by: by.by,
        weight: Hundredths.units(weight),
        is_capped: pool.weights[row] != weight,
        divided: pool.amount,
        divided_weight: Hundredths.units(pool.weight),
      })
    }
    :percent(by) => {
      of = column.bases.map(base => Part {
        head: @society.heads[base].0,
        amount: @amount(base, row),
      })

      :percent(PercentWorking { percent: by.percent, of, base: Money.units(weight), before_cap })
    }
    :stopped => panic("a stopped head has no column")
  }
}

// What's due from an apartment for a head, in paise.
pub spec fn Sheet.due(self, position: Int, row: Int) -> Int { paise_in(@columns, position, row) }

pub spec fn Sheet.total_due(self, row: Int) -> Int {
  range_list(0, @society.heads.size).sum(position => @due(position, row))
}

pub spec fn Sheet.has_line(self, position: Int, row: Int) -> Bool {
  bylaws.terms(@society, @month, position) is not none and bylaws.is_billed(@society, @month, row)
}

// Whether `found`, which is a bill's lines for one head, is the one line that's due, if any is.
pub spec fn Sheet.is_shown(self, position: Int, row: Int, found: [Line]) -> Bool {
  if @has_line(position, row) {
    found.size == 1 and @is_line(position, row, found[0])
  } else {
    found.size == 0 and @due(position, row) == 0
  }
}

// Whether `found`, which is a bill's adjustments to one head of this month, is exactly one for the
// difference between what's due and what was `charged`, or none if there's no difference.
pub spec fn Sheet.is_corrected(
  self,
  position: Int,
  row: Int,
  charged: Int,
  found: [Adjustment],
) -> Bool {
  if charged == @due(position, row) { return found.size == 0 }
  [it] = found else return false
  it.charged.units == charged
    and it.due.units == @due(position, row)
    and it.amount.units == it.due.units - charged
    and match it.working {
      some(working) => @has_line(position, row)
        and working.gives(it.due, it.cap, it.whole_rupees)
        and @is_working(position, row, working, it.cap, it.whole_rupees)
      none => not @has_line(position, row) and it.due == 0 and not it.whole_rupees
    }
}

pub spec fn Sheet.is_line(self, position: Int, row: Int, line: Line) -> Bool {
  @society.heads.get(position) is some((name, head))
    and line.head == name
    and line.label == head.label
    and line.amount.units == @due(position, row)
    and line.working.gives(line.amount, line.cap, line.whole_rupees)
    and @is_working(position, row, line.working, line.cap, line.whole_rupees)
}

// Whether a working's figures are true: the terms in force, the apartment's own details or lines,
// and for a share, the pool that every payer is shown.
pub spec fn Sheet.is_working(
  self,
  position: Int,
  row: Int,
  working: Working,
  cap: Amount?,
  whole_rupees: Bool,
) -> Bool {
  terms = bylaws.terms(@society, @month, position) else return false
  if bylaws.is_exempt(@society, @month, row, terms) {
    return working is :exempt(reason)
      and bylaws.is_reason(@society, @month, row, terms, reason)
      and cap is none
      and not whole_rupees
  }

  cap == terms.cap and whole_rupees == terms.whole_rupees and match (terms.method, working) {
    (:rate(by), :rate(it)) => it.rate == by.rate
      and it.per == by.per
      and bylaws.has_units(@society, @month, row, by.per, it.quantity.units)
    (:share(by), :share(it)) => it.total == by.total
      and it.by == by.by
      and bylaws.has_units(@society, @month, row, by.by, it.weight.units)
      and @columns.get(position)
        is some(some(Column { charges: Charges { pool: some(pool), .. }, .. }))
      and pool.weights.get(row) is some(counted)
      and counted == (if it.is_capped { 0 } else { it.weight.units })
      and it.divided == pool.amount
      and it.divided_weight.units == pool.weight
    (:percent(by), :percent(it)) => it.percent == by.percent
      and it.of.size == by.of.size
      and every i, part in it.of { part.head == by.of[i] and @is_part(row, part) }
    else => false
  }
}

spec fn Sheet.is_part(self, row: Int, part: Part) -> Bool {
  any position, (name, _) in @society.heads {
    name == part.head and part.amount.units == @due(position, row)
  }
}

// What `is_right` says of one head, in terms that other modules can read.
pub proof fn Sheet.keeps_bylaws(self, society: Society, month: YearMonth, position: Int) {
  require @is_right(), @is_for(society, month), 0 <= position < society.heads.size

  spec rows = society.apartments.size
  claim if bylaws.terms(society, month, position) is none {
    every row in 0..rows { @due(position, row) == 0 }
  }

  claim if bylaws.terms(society, month, position) is some(terms) {
    every row in 0..rows {
      bylaws.allows(society, month, row, terms, @due(position, row))
    }
  }

  claim if bylaws.terms(society, month, position) is some(Terms { method: :share(by), .. }) {
    range_list(0, rows).sum(row => @due(position, row)) == by.total.units
  }

  claim if bylaws.terms(society, month, position) is some(terms) and terms.method is :percent(by) {
    head.are_bases(@bases(position), society.heads, terms) and every row in 0..rows {
      if bylaws.pays(society, month, row, terms) {
        base = @bases(position).sum(it => @due(it, row))
        charge.is_priced(
          @due(position, row),
          base * by.percent.units,
          1_000_000,
          terms.cap,
          terms.whole_rupees,
        )
      }
    }
  }
}

pub spec fn Sheet.bases(self, position: Int) -> List<Int> {
  if @columns.get(position) is some(some(column)) { column.bases } else { [] }
}
