// What's due for one month: a column for each head, and in it a row for each apartment. Both go by
// position in the Society. Lines are built only on request, since most past months need none.
import time { YearMonth }
import ./bill { Exemption, Line, Part, PercentWorking, RateWorking, ShareWorking, Working }
import ./charge { Charges }
import ./field { Hundredths, Value }
import ./head { Terms }
import ./money { Amount, Money }
import ./share { Weight }
import ./society { Reason, Society, Unbillable }

type Standing = not_billed | exempt(Exemption) | pays(Weight)

fn Standing.weight(self) -> Weight {
  if self is :pays(weight) { weight } else { 0 }
}

// `bases` has the positions of the heads that this one is a percentage of.
data Column { terms: Terms, bases: List<Int>, standings: List<Standing>, charges: Charges }

// A column is none if its head isn't charged that month. `order` is the order of a bill's lines.
pub type Sheet {
  society: read Society,
  month: YearMonth,
  pub readonly order: List<u32>,
  columns: List<Column?>,
}

pub fn work_out(society: Society, month: YearMonth) -> Sheet {
  order = head.order(society.heads, month) else panic("a circle of percentages is never saved")
  columns: List<Column?> = List.filled_by(society.heads.size, _ => none)
  var sheet = Sheet { society, month, order, columns }
  for position in order {
    (name, head) = society.heads[position]
    terms = head.terms.at(month) else continue
    if terms.method is :stopped { continue }
    column = sheet.column(terms) catch reason { fail Unbillable { month, head: name, reason } }
    sheet.columns[position] = column
  }

  sheet
}

// Whether the apartment isn't billed that month, or is exempt in any of the three ways.
spec fn Sheet.is_spared(self, terms: Terms, row: Int) -> Bool {
  (id, apartment) = @society.apartments.get(row) else return false
  not apartment.is_billed(@month)
    or terms.exempt_apartments.has(id)
    or (any flag in terms.only_if {
      @society.detail(apartment, flag, @month) is some(:flag(false))
    })
    or (any flag in terms.exempt_if {
      @society.detail(apartment, flag, @month) is some(:flag(true))
    })
}

fn Sheet.column(self, terms: Terms) -> Column {
  claim if succeeds and terms.method is :share(by) {
    result.charges.amounts.sum(amount => amount.units) == by.total.units
  }

  claim if succeeds and terms.cap is some(cap) {
    every amount in result.charges.amounts { amount <= cap }
  }

  claim if succeeds {
    result.charges.amounts.size == @society.apartments.size
      and every row in 0..@society.apartments.size {
        if @is_spared(terms, row) { result.charges.amounts[row] == 0 }
      }
  }

  bases = head.base_positions(@society.heads, terms)
  var standings = List<Standing>()
  for row in 0..@society.apartments.size {
    invariant every i in 0..row {
      if standings[i] is :pays(_) { not @is_spared(terms, i) }
    }

    standings.push(@standing(terms, bases, row))
  }

  weights = standings.map(it => it.weight())

  charges = charge.charge(terms, weights) catch e {
    fail match e {
      :nobody_pays => Reason.nobody_pays
      :cap_too_low => Reason.cap_too_low
      :too_large => Reason.too_large
    }
  }

  Column { terms, bases, standings, charges }
}

fn Sheet.standing(self, terms: Terms, bases: [Int], row: Int) -> Standing {
  claim if succeeds and result is :pays(_) { not @is_spared(terms, row) }

  apartment = @society.apartments[row].1
  if not apartment.is_billed(@month) { return :not_billed }
  if @exemption(terms, row) is some(exemption) { return :exempt(exemption) }

  :pays(match terms.method {
    :rate(by) => @weight(row, by.per)
    :share(by) => @weight(row, by.by)
    :percent(_) | :stopped => bases.sum(base => @amount(base, row).units)
  })
}

// A flag that has no value matters only if nothing else exempts the apartment.
fn Sheet.exemption(self, terms: Terms, row: Int) -> Exemption? {
  (id, apartment) = @society.apartments[row]
  if terms.exempt_apartments.has(id) { return Exemption {} }

  var missing: Text? = none
  for flag in terms.only_if {
    value = @society.detail(apartment, flag, @month)
    if value is some(:flag(false)) { return Exemption { flag, value: false } }
    if value is none { missing = flag }
  }

  for flag in terms.exempt_if {
    value = @society.detail(apartment, flag, @month)
    if value is some(:flag(true)) { return Exemption { flag, value: true } }
    if value is none { missing = flag }
  }

  if missing is some(flag) { fail Reason.missing_detail(id, flag) }
  none
}

const one = Hundredths(1).units

fn Sheet.weight(self, row: Int, field: Text?) -> Weight {
  match @detail(row, field else return one) {
    :number(quantity) => quantity.units
    :flag(is_set) => if is_set { one } else { 0 }
  }
}

fn Sheet.detail(self, row: Int, field: Str) -> Value {
  (id, apartment) = @society.apartments[row]
  @society.detail(apartment, field, @month) else fail Reason.missing_detail(id, field)
}

pub fn Sheet.amounts(self, position: Int) -> List<Amount> {
  @columns[position]?.charges.amounts else List.filled(@society.apartments.size, Amount(0))
}

pub fn Sheet.amount(self, position: Int, row: Int) -> Amount {
  if @columns[position] is some(column) { column.charges.amounts[row] } else { 0 }
}

// Returns none if the head isn't charged that month, or the apartment isn't billed.
pub fn Sheet.line(self, position: Int, row: Int) -> Line? {
  column = try @columns[position]
  (name, head) = @society.heads[position]
  (cap, working): (Amount?, Working) = match column.standings[row] {
    :not_billed => return none
    :exempt(exemption) => (none, :exempt(exemption))
    :pays(weight) => (column.terms.cap, @working(column, row, weight))
  }

  Line { head: name, label: head.label, amount: @amount(position, row), cap, working }
}

fn Sheet.working(self, column: Column, row: Int, weight: Weight) -> Working {
  method = column.terms.method
  before_cap = charge.before_cap(method, weight) else panic("it has been charged")
  match method {
    :rate(by) => :rate(RateWorking {
      rate: by.rate,
      per: by.per,
      quantity: Hundredths.units(weight),
      before_cap,
    })
    :share(by) => {
      pool = column.charges.pool else panic("a share has a pool")
      :share(ShareWorking {
        total: by.total,
        by: by.by,
        weight: Hundredths.units(weight),
        is_capped: pool.weights[row] != weight,
        divided: pool.amount,
        divided_weight: Hundredths.units(pool.weight),
      })
    }
    :percent(by) => {
      of = column.bases.map(base => Part {
        head: @society.heads[base].0,
        amount: @amount(base, row),
      })

      :percent(PercentWorking { percent: by.percent, of, base: Money.units(weight), before_cap })
    }
    :stopped => panic("a stopped head has no column")
  }
}
