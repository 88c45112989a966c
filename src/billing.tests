import random { Rng }
import ./apartment { Apartment }
import ./examples { month, record, set_terms, three_apartments }
import ./field { Hundredths, Value }
import ./head { ByRate, ByShare, FourPlaces, Method, Terms }
import ./model { Model, Rule, Way }
import ./money { Money }

fn turn(last: YearMonth?, number: Int, now: Str) -> OutOfTurn? {
  check_turn(last, month(number), time.parse(now) else panic("that's a time")) catch e { return e }
  none
}

expect turn(none, 1, "2026-06-15T00:00:00Z") is none
expect turn(month(2), 3, "2026-06-15T00:00:00Z") is none
expect turn(month(2), 2, "2026-06-15T00:00:00Z") == :already_issued
expect turn(month(2), 1, "2026-06-15T00:00:00Z") == :already_issued
expect turn(month(2), 4, "2026-06-15T00:00:00Z") == :earlier_month_first
expect turn(YearMonth { year: 2025, month: 12 }, 1, "2026-06-15T00:00:00Z") is none

// August can be billed from the first moment of July in Mumbai.
expect turn(month(7), 8, "2026-06-30T23:59:59+05:30") == :too_early
expect turn(month(7), 8, "2026-07-01T00:00:00+05:30") is none

// Each run's bills, from January on.
type Runs { all: List<List<(Text, Bill)>> = [] }

fn Runs.draft_next(self, society: Society) -> List<(Text, Bill)> {
  var charged = Ledger(society.apartments.size)
  for i, bills in @all {
    for (id, bill) in bills {
      row = society.apartments.find_where(it => it.0 == id) else panic("it was billed")
      charged.add_bill(row, month(i + 1), bill)
    }
  }

  draft(society, month(@all.size + 1), List.filled_by(@all.size, i => month(i + 1)), charged)
}

// Issues the next month, and returns its adjustments.
fn Runs.issue(edit self, society: Society) -> List<Text> {
  bills = @draft_next(society)
  @all.push(bills)
  bills.flat_map(((id, bill)) => {
    bill.adjustments.map(it => "{id} {it.head} {it.month.month} {it.amount}")
  })
}

fn society_with_water() -> Society {
  var society = three_apartments()
  set_terms(edit society, "water", 1, `{"method":{"type":"share","total":100,"by":"area"}}`)
  society
}

test "a correction is itemized by month on the next bill, and on no later one" {
  var society = society_with_water(), runs = Runs {}
  for _ in 1..=3 { expect runs.issue(society) == [] }
  record(edit society, 0, "area", 2, :number(1_500))
  expect runs.issue(society) == [
    "A-1 water 2 25.00", "A-1 water 3 25.00",
    "A-2 water 2 -8.33", "A-2 water 3 -8.33",
    "B-1 water 2 -16.67", "B-1 water 3 -16.67",
  ]

  expect runs.issue(society) == []
}

test "a correction of a correction bills only the difference" {
  var society = society_with_water(), runs = Runs {}
  set_terms(edit society, "water", 2, `{"method":{"type":"stopped"}}`)
  _ = runs.issue(society)
  set_terms(edit society, "water", 1, `{"method":{"type":"rate","rate":25}}`)
  expect runs.issue(society) == ["B-1 water 1 -25.00"]
  set_terms(edit society, "water", 1, `{"method":{"type":"rate","rate":20},"cap":25}`)
  expect runs.issue(society) == ["A-1 water 1 -5.00", "A-2 water 1 -5.00", "B-1 water 1 -5.00"]
  expect runs.all[2][2].1.adjustments[0] is Adjustment { charged, due, .. }
    and charged == 25
    and due == 20
}

test "a correction that's undone before the next run leaves no trace" {
  var society = society_with_water(), runs = Runs {}
  record(edit society, 0, "area", 1, :number(500))
  _ = runs.issue(society)
  record(edit society, 0, "area", 1, :number(900))
  expect runs.draft_next(society)[0].1.adjustments.size == 1
  record(edit society, 0, "area", 1, :number(500))
  expect runs.issue(society) == []
}

test "an apartment that should never have been billed gets a bill with just its refund" {
  var society = society_with_water(), runs = Runs {}
  _ = runs.issue(society)
  society.apartments[2].1.billed.set(month(1), false)
  expect runs.issue(society) == ["A-1 water 1 25.00", "A-2 water 1 25.00", "B-1 water 1 -50.00"]

  refund = runs.all[1][2].1
  expect refund.lines == [] and refund.total() == -50 and refund.adjustments[0].working is none
  expect runs.draft_next(society).size == 2
}

test "lines, adjustments and a percentage's parts all count toward a run's quota" {
  var society = society_with_water()
  set_terms(edit society, "tax", 1, `{"method":{"type":"percent","percent":18,"of":["water"]}}`)
  expect draft(society, month(2), [month(1)], Ledger(3), room: 18).size == 3
  expect draft(society, month(2), [month(1)], Ledger(3), room: 17) fails TooManyEntries {}
}

const head_names: List<Text> = ["a", "b", "tax"]

// The program's society and the model's, which are given the same edits.
type Twins { society: Society, model: Model }

fn Twins.new() -> Twins {
  var twins = Twins { society: three_apartments(), model: Model { flats: [] } }
  twins.society.apartments.clear()
  for row in 0..model.apartment_count {
    twins.society.apartments.push(("{row}", Apartment {}))
    twins.model.flats.push(model.Flat {})
    twins.set_billed(row, 1, true)
    twins.set_area(row, 1, row + 1)
  }

  for name in ["a", "b"] {
    set_terms(edit twins.society, name, 1, `{"method":{"type":"stopped"}}`)
  }

  set_terms(
    edit twins.society,
    "tax",
    1,
    `{"method":{"type":"percent","percent":18,"of":["a","b"]}}`,
  )
  twins
}

fn Twins.set_billed(edit self, row: Int, from: Int, is_billed: Bool) {
  @society.apartments[row].1.billed.set(month(from), is_billed)
  @model.flats[row].billed.edits.push((from, is_billed))
}

fn Twins.set_area(edit self, row: Int, from: Int, area: Int?) {
  record(edit @society, row, "area", from, area.map(it => Value.number(Hundredths(it))))
  @model.flats[row].area.edits.push((from, area))
}

fn Twins.set_rule(edit self, head: Int, from: Int, rule: Rule?) {
  @model.rules[head].edits.push((from, rule))
  edit timeline = @society.heads[head].1.terms
  if rule is some(given) {
    timeline.set(month(from), terms_of(given))
  } else {
    _ = timeline.withdraw(month(from))
  }
}

fn terms_of(rule: Rule) -> Terms {
  by: field.Name? = if rule.is_by_area { "area" } else { none }
  var terms = Terms {
    method: match rule.way {
      :rate(paise) => :rate(ByRate { rate: FourPlaces.units(paise * 100), per: by })
      :share(paise) => :share(ByShare { total: Money.units(paise), by })
      :stopped => :stopped
    },
  }

  if rule.cap is some(paise) { terms.cap = Money.units(paise) }
  if rule.spares_let_out { terms.exempt_if.add("let_out") }
  if rule.spared is some(row) { terms.exempt_apartments.add("{row}") }
  terms
}

fn maybe(edit rng: Rng, below: Int) -> Int? {
  if rng.below(3) == 0 { rng.below(below) } else { none }
}

fn random_rule(edit rng: Rng) -> Rule {
  way: Way = match rng.below(8) {
    0 => :stopped
    1 | 2 => :rate(rng.below(30))
    3 | 4 => :share(rng.below(101))
    else => :share(100)
  }

  Rule {
    way,
    is_by_area: rng.below(4) > 0,
    cap: maybe(edit rng, 30).map(it => it + 25),
    spares_let_out: rng.below(3) == 0,
    spared: maybe(edit rng, model.apartment_count),
  }
}

// Makes an edit that's dated anywhere from January to just after the next run.
fn Twins.edit_at_random(edit self, edit rng: Rng, next: Int) {
  (row, from) = (rng.below(model.apartment_count), 1 + rng.below(min(next + 1, 12)))
  match rng.below(12) {
    0 => @set_area(row, from, none)
    1..=4 => @set_area(row, from, rng.below(9))
    5 => @set_billed(row, from, rng.below(3) > 0)
    6 | 7 => {
      is_let_out = rng.below(2) == 0
      record(edit @society, row, "let_out", from, :flag(is_let_out))
      @model.flats[row].let_out.edits.push((from, is_let_out))
    }
    8 => @set_rule(rng.below(2), from, none)
    else => @set_rule(rng.below(2), from, random_rule(edit rng))
  }
}

// Every amount on these bills that's for this apartment, head and month.
fn paise_for(bills: [(Text, Bill)], billed: Int, row: Int, head: Str, past: Int) -> List<Int> {
  (_, bill) = bills.first_where(it => it.0 == "{row}") else return []
  if billed == past {
    return bill.lines.filter(it => it.head == head).map(it => it.amount.units)
  }

  bill.adjustments
    .filter(it => it.head == head and it.month == month(past))
    .map(it => it.amount.units)
}

// `before` is the model as it was at the run before the last.
fn Runs.check_last(self, model: Model, before: Model) {
  last = @all.size
  for past in 1..=last {
    due = model.due(past) else panic("the model can't bill a month that the program did")
    for head, name in head_names {
      var net = 0
      for row, amount in due[head] {
        paid = List.filled_by(last, i => paise_for(@all[i], i + 1, row, name, past))
        expect paid.sum(it => it.sum()) == amount
        expect paid[last - 1].size <= 1 and (past == last or not paid[last - 1].has(0))
        net += paid[last - 1].sum()
      }

      if past < last
          and model.shared_cost(head, past) is some(cost)
          and before.shared_cost(head, past) == some(cost) {
        expect net == 0
      }
    }
  }
}

test "after each run, everyone has been charged just what the model says is due" (seed: u32) {
  var rng = random.new(seed), twins = Twins(), runs = Runs {}
  var at_last_run = copy twins
  for _ in 0..30 {
    next = runs.all.size + 1
    if next > 12 { break }
    for _ in 0..rng.below(4) { twins.edit_at_random(edit rng, next) }

    _ = runs.issue(twins.society) catch _ {
      expect List.filled_by(next, i => twins.model.due(i + 1)).has(none)
      twins = at_last_run
      continue
    }

    runs.check_last(twins.model, at_last_run.model)
    at_last_run = twins
  }
}
