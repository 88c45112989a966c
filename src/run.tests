// A year of random edits and runs on the stored tables, checked against src/model.tests.
import random { Rng }
import server/private_rows { Private }
import ./apartment { Apartment }
import ./bill { Working }
import ./billing { Quota }
import ./calculator
import ./examples { change_by, month }
import ./field { Field, Hundredths, Name, Value }
import ./head { ByPercent, ByRate, ByShare, Head, Terms }
import ./model { Fact, Flat, History, InterestRule, Issued, Model, Payment, Rule, Way }
import ./money { FourPlaces, Money }
import ./payment { Posting }
import ./statement
import ./timeline { Timeline }

const now = Moment.from_seconds(1_800_000_000)  // January 2027

fn treasurer() -> Viewer {
  access.writer_for(change_by(:treasurer, signed_in_as: :treasurer))
}

// The program's data and the model's, which are given the same edits. `unlisted` has the receipts
// that no bill has shown yet, in the order that they were recorded, and negated for a reversal.
type Twins {
  state: State = State(),
  model: Model = Model {},
  unlisted: List<Int> = [],
  uses_rupees: Bool = false,
  first_month: Int = 1,
}

fn Twins.next_month(self) -> Int { @first_month + @model.runs.size }

fn value_of(fact: Fact, units: Int) -> Value {
  if fact.is_flag { :flag(units > 0) } else { :number(Hundredths.units(units)) }
}

fn terms_of(rule: Rule) -> Terms {
  var terms = Terms {
    method: match rule.way {
      :rate(rate, per) =>
        :rate(ByRate { rate: FourPlaces.units(rate), per: per.map(it => Name(it)) })
      :share(total, by) => :share(ByShare { total: Money.units(total), by: by.map(it => Name(it)) })
      :percent(percent, of) =>
        :percent(ByPercent { percent: FourPlaces.units(percent), of: of.map(it => Name(it)) })
      :stopped => :stopped
    },
    only_if: Set.of(rule.only_if),
    exempt_if: Set.of(rule.exempt_if),
    exempt_apartments: Set.of(rule.exempt),
    whole_rupees: rule.whole_rupees,
  }

  if rule.cap is some(paise) { terms.cap = Money.units(paise) }
  terms
}

fn Twins.edit_apartment(edit self, id: Str, change: fn(edit Apartment)) {
  var apartment = if @state.apartments.has(id) {
    access.apartment(@state, treasurer(), id)
  } else {
    Apartment {}
  }

  change(edit apartment)
  @state.apartments.put(id, Private(id, apartment))
}

fn Twins.set_billed(edit self, id: Str, from: Int, is_billed: Bool?) {
  @model.flats.get_or_insert(id, Flat {}).billed.edits.push((from, is_billed))
  @edit_apartment(id, it => match is_billed {
    some(given) => it.billed.set(month(from), given)
    none => _ = it.billed.withdraw(month(from))
  })
}

fn Twins.set_fact(edit self, id: Str, fact: Fact, from: Int, units: Int?) {
  @model.flats[id].facts.get_or_insert(fact.name, History {}).edits.push((from, units))
  @edit_apartment(id, it => it.record(fact.name, month(from), units.map(n => value_of(fact, n))))
}

// An edit that would make a circle is dropped, as its route would refuse it.
fn Twins.set_rule(edit self, name: Str, from: Int, rule: Rule?) {
  before = copy self
  @model.heads.get_or_insert(name, History {}).edits.push((from, rule))
  var changed = @state.heads.get(name) else Head { label: name }
  match rule {
    some(given) => changed.terms.set(month(from), Frozen.of(terms_of(given)))
    none => _ = changed.terms.withdraw(month(from))
  }

  @state.heads.put(name, changed)
  circular = List.filled_by(12, i => i + 1).first_where(it => @model.is_circular(name, it))
  expect head.first_circular_month(@state.heads.all().to_list(), name, month(from))
    == circular.map(it => month(it))
  if circular is not none { self = before }
}

fn Twins.set_interest(edit self, from: Int, rule: InterestRule?) {
  @model.interest.edits.push((from, rule))
  var terms = @state.interest_terms()
  match rule {
    some(it) => terms.set(month(from), interest.Terms {
      percent: FourPlaces.units(it.percent),
      due_day: it.due_day,
      exempt_apartments: Set.of(it.exempt),
      whole_rupees: it.whole_rupees,
    })
    none => _ = terms.withdraw(month(from))
  }

  @state.interest.put(interest.name, terms)
}

fn date_of(date: (Int, Int)) -> Date { Date { year: 2026, month: date.0, day: date.1 } }

fn posting_of(receipt: Int, paid: Payment) -> Posting {
  Posting { receipt, date: date_of(paid.date), amount: Money.units(paid.paise) }
}

fn Twins.pay(edit self, paid: Payment) {
  @model.payments.push(paid)
  @unlisted.push(@model.payments.size)
  @state.post(paid.id, posting_of(@model.payments.size, paid))
}

fn Twins.reverse_payment(edit self, receipt: Int) {
  edit paid = @model.payments[receipt - 1]
  if paid.is_reversed { return }
  paid.is_reversed = true
  @unlisted.push(-receipt)
  @state.post(paid.id, posting_of(receipt, paid).reversal("Bounced"))
}

fn pick<T: Copy>(edit rng: Rng, choices: [T]) -> T { choices[rng.below(choices.size)] }

// Each choice is taken one time in `odds`.
fn some_of(edit rng: Rng, choices: [Text], odds: Int) -> List<Text> {
  var taken = choices.filter(_ => rng.below(odds) == 0)
  rng.shuffle(edit taken)
  taken
}

// Half of the numbers are whole, so that there are ties, and halves to round.
fn random_units(edit rng: Rng, fact: Fact) -> Int {
  if fact.is_flag { return rng.below(2) * 100 }
  if rng.below(2) == 0 { rng.below(5) * 100 } else { rng.below(900) }
}

fn random_rule(edit rng: Rng, model: Model) -> Rule {
  fact = if rng.below(2) == 0 { Fact.area } else { pick(edit rng, Fact.all) }
  weight: Text? = if rng.below(6) == 0 { none } else { fact.name }
  bases = some_of(edit rng, model.heads.keys(), 2)
  way: Way = match rng.below(12) {
    0 => :stopped
    1..=3 => :rate(pick(edit rng, [rng.below(5_000), 50 * rng.below(100)]), weight)
    4..=7 if not bases.is_empty() =>
      :percent(pick(edit rng, [rng.below(2_000_000), 500_000]), bases)
    else => :share(pick(edit rng, [100, 100, 100, rng.below(101), rng.below(3)]), weight)
  }

  // A share of 100 paise among a few payers is seldom capped, and collected, outside this range.
  cap = if way is :share(100, _) { 25 + rng.below(40) } else { rng.below(70) }
  flags = Fact.all.filter(it => it.is_flag).map(it => Text(it.name))
  Rule {
    way,
    cap: if rng.below(2) == 0 { cap } else { none },
    only_if: some_of(edit rng, flags, 9),
    exempt_if: some_of(edit rng, flags, 9),
    exempt: some_of(edit rng, model.ids(), 7),
  }
}

// The same rule in whole rupees, and a hundred times as large. Its total and its cap may have
// paise.
fn in_rupees(edit rng: Rng, rule: Rule) -> Rule {
  (on_total, on_cap) = (rng.below(2) * rng.below(100), rng.below(2) * rng.below(100))
  way: Way = match rule.way {
    :rate(rate, per) => :rate(100 * rate, per)
    :share(total, by) => :share(100 * total + on_total, by)
    :percent(_, _) | :stopped => rule.way
  }

  Rule { ..rule, way, cap: rule.cap.map(it => 100 * it + on_cap), whole_rupees: true }
}

// A new apartment or head may sort anywhere among the others, which moves their positions.
const ids: List<Text> = ["A-1", "A-10", "A-2", "B-1", "B-2", "C-1"]
const names: List<Text> = ["a", "b", "c", "d", "e"]

// Adds the apartment if it's new. Its details may be incomplete.
fn Twins.enroll(edit self, edit rng: Rng, id: Str, from: Int) {
  @set_billed(id, from, true)
  for fact in Fact.all {
    odds_of_none = if fact.default is none { 8 } else { 2 }
    if rng.below(odds_of_none) > 0 { @set_fact(id, fact, from, random_units(edit rng, fact)) }
  }
}

fn Twins.new(edit rng: Rng) -> Twins {
  // Half of the societies never set whole rupees.
  var twins = Twins { uses_rupees: rng.below(2) == 0 }
  for fact in Fact.all {
    twins.state.fields.put(fact.name, Field {
      kind: if fact.is_flag { :flag } else { :number },
      default: fact.default.map(it => value_of(fact, it)),
    })
  }

  for _ in 0..6 { twins.enroll(edit rng, pick(edit rng, ids), 1) }

  // The random heads come to so few paise that their interest would often round to nothing.
  if rng.below(2) == 0 {
    twins.set_rule("upkeep", 1, Rule { way: :rate(500_000, none) })
  }

  twins
}

// Makes an edit that's dated anywhere from January to just after the next run.
fn Twins.edit_at_random(edit self, edit rng: Rng) {
  (id, fact) = (pick(edit rng, @model.ids()), pick(edit rng, Fact.all))
  from = 1 + rng.below(min(@next_month() + 1, 12))
  match rng.below(16) {
    0 => @enroll(edit rng, pick(edit rng, ids), from)
    1 => @set_billed(id, from, pick<Bool?>(edit rng, [true, false, none]))
    2 => @set_fact(id, fact, from, none)
    3..=8 => @set_fact(id, fact, from, random_units(edit rng, fact))
    9 => @set_rule(pick(edit rng, names), from, none)
    10..=13 if @uses_rupees => {
      rule = random_rule(edit rng, @model)
      @set_rule(pick(edit rng, names), from, in_rupees(edit rng, rule))
    }
    else => @set_rule(pick(edit rng, names), from, random_rule(edit rng, @model))
  }
}

// Days are few, so that a payment is often made just on a due date, or just after one.
fn Twins.edit_accounts_at_random(edit self, edit rng: Rng) {
  (from, day) = (1 + rng.below(min(@next_month() + 1, 12)), pick(edit rng, [1, 15, 16, 28]))
  match rng.below(8) {
    0 => @set_interest(from, none)
    1..=2 => @set_interest(from, InterestRule {
      percent: pick(edit rng, [0, 120_000, 210_000, rng.below(210_001)]),
      due_day: day,
      exempt: some_of(edit rng, @model.ids(), 7),
      whole_rupees: @uses_rupees and rng.below(2) == 0,
    })
    3 if @model.payments.size > 0 => @reverse_payment(1 + rng.below(@model.payments.size))
    else => {
      paise = 1 + rng.below(pick(edit rng, [100, 30_000]))
      @pay(Payment { id: pick(edit rng, @model.ids()), date: (from, day), paise })
    }
  }
}

// Makes the edits, and drafts the next month. If that's refused, which the model has to agree with,
// it undoes the edits and returns none.
fn Twins.draft_after(edit self, make_edits: fn(edit Twins)) -> Draft? {
  before = copy self
  make_edits(edit self)
  draft(@state, treasurer(), month(@next_month()), now) catch _ {
    expect @can_refuse()
    self = before
    return none
  }
}

// Whether the model has a reason to refuse the next run.
fn Twins.can_refuse(self) -> Bool {
  next = @next_month()
  is_empty =
    @model.heads.all((name, _) => @model.ids().all(id => not @model.has_line(id, name, next)))
  (next == @first_month and is_empty) or any past in @first_month..=next {
    @model.heads.any((name, _) => @model.due(name, past) is none)
  }
}

// Saves the run, and tells the model of it. `check_run` checks the charges that the model is given.
fn Twins.issue(edit self, ready: Draft) {
  save(edit @state, ready, none, now)
  charges = Map.of(ready.bills, ((id, bill)) => {
    lines = bill.lines.filter(it => @model.heads.has(it.head))
    adjustments = bill.adjustments.filter(it => @model.heads.has(it.head))
    (id, lines.sum(it => it.amount.units) + adjustments.sum(it => it.amount.units))
  })

  number = ready.month.month
  @model.runs.push(Issued { month: number, due_day: @model.due_day(number), charges })
}

fn Twins.bill(self, id: Str, number: Int) -> Bill? {
  access.bill(@state, treasurer(), id, month(number))
}

// Every amount on the bill of month `billed` that's for this head and month.
fn paise_for(bill: Bill, billed: Int, name: Str, past: Int) -> List<Int> {
  lines = bill.lines.filter(it => it.head == name and billed == past)
  adjustments = bill.adjustments.filter(it => it.head == name and it.month == month(past))
  lines.map(it => it.amount.units) + adjustments.map(it => it.amount.units)
}

// `before` is the model as it was at the run before the last.
fn Twins.check_run(self, first: Int, last: Int, before: Model) {
  bills = @model.ids().map(id => List.filled_by(last, i => @bill(id, i + 1) else Bill {}))
  for past in 1..=last {
    for name, _ in @model.heads {
      due = if past < first {
        List.filled(bills.size, 0)
      } else {
        @model.due(name, past) else panic("the model can't bill a month that the program did")
      }

      var net = 0
      for row, id in @model.ids() {
        paid = List.filled_by(last, i => paise_for(bills[row][i], i + 1, name, past))
        expect paid.sum(it => it.sum()) == due[row]

        latest = paid[last - 1]
        net += latest.sum()
        if past == last {
          expect latest.size == if @model.has_line(id, name, past) { 1 } else { 0 }
        } else {
          expect latest.size <= 1 and not latest.has(0)
        }
      }

      if past < last
          and @model.shared_cost(name, past) is some(cost)
          and before.shared_cost(name, past) == some(cost) {
        expect net == 0
      }
    }
  }
}

fn Twins.check_interest(self, id: Str, corrected: [Int], first: Int, last: Int) {
  bills = List.filled_by(last, i => @bill(id, i + 1) else Bill {})
  for at, due in @model.interest_for(id, corrected) {
    paid = List.filled_by(last, i => paise_for(bills[i], i + 1, "late-interest", first + at))
    expect paid.sum(it => it.sum()) == due
    expect paid[last - 1].size <= 1 and not paid[last - 1].has(0)
    if first + at == last and due > 0 { expect bills[last - 1].lines.last()?.label == "Interest" }
  }
}

// Checks what the apartment's new bill, if it got one, carries forward.
fn Twins.check_dues(edit self, id: Str, last: Int) {
  bill = @bill(id, last) else return
  expect bill.lines.size + bill.adjustments.size > 0
  postings = access.postings(@state, treasurer(), id)
  calculator.check_statement(statement.text(id, month(last), bill, postings))

  dues = account.dues(bill, postings) else panic("the bill is new")
  billed = List.filled_by(last, i => @bill(id, i + 1)?.total().units else 0).sum()
  expect dues.payable.units == billed - @model.payments_by(id).sum(it => it.paise)
  expect dues.due_date == date_of((last, @model.due_day(last)))

  own = @unlisted.filter(it => @model.payments[it.abs() - 1].id == id)
  expect dues.payments.map(it => (it.receipt, it.date, it.amount.units)) == own.map(it => {
    paid = @model.payments[it.abs() - 1]
    (it.abs(), date_of(paid.date), it.sign() * paid.paise)
  })

  @unlisted.retain(it => not own.has(it))
}

test "after each run, everyone has been charged just what the model says is due" (seed: u32) {
  set_time_limit(120s)
  var rng = random.new(seed), twins = Twins(edit rng)

  // Billing starts in January or February, so some corrections reach back before the first run.
  first = 1 + rng.below(2)
  twins.first_month = first
  for _ in 0..40 {
    (next, before) = (twins.next_month(), copy twins.model)
    if next > 12 { break }
    ready = twins.draft_after(it => {
      for _ in 0..rng.below(6) { it.edit_at_random(edit rng) }
      for _ in 0..rng.below(6) { it.edit_accounts_at_random(edit rng) }
    }) else continue

    twins.issue(ready)
    for id, corrected in twins.model.corrected() {
      twins.check_interest(id, corrected, first, next)
      twins.check_dues(id, next)
    }

    twins.check_run(first, next, before)
  }
}

test "whoever paid on time what the months should have come to is left with no interest" (
  seed: u32,
) {
  set_time_limit(120s)
  var rng = random.new(seed), twins = Twins(edit rng)
  twins.set_rule("upkeep", 1, Rule { way: :rate(500_000, none) })
  twins.set_interest(1, InterestRule {
    percent: 210_000,
    due_day: 15,
    exempt: [],
    whole_rupees: false,
  })

  for _ in 0..6 {
    ready = twins.draft_after(it => for _ in 0..6 { it.edit_at_random(edit rng) }) else continue
    twins.issue(ready)
  }

  // The payments are recorded late, since only now is it known what the right ones were.
  with_payments = twins.draft_after(it => {
    for id, corrected in it.model.corrected() {
      for at, paise in corrected {
        if paise > 0 { it.pay(Payment { id, date: (at + 1, 15), paise }) }
      }
    }
  }) else return

  twins.issue(with_payments)
  last = twins.model.runs.size
  for id in twins.model.ids() {
    bills = List.filled_by(last, i => twins.bill(id, i + 1) else Bill {})
    for past in 1..=last {
      paid = List.filled_by(last, i => paise_for(bills[i], i + 1, "late-interest", past))
      expect paid.sum(it => it.sum()) == 0
    }
  }
}

test "a run whose own lines are over the quota isn't blamed on corrections" {
  var twins = Twins {}
  for i in 0..1_000 { twins.set_billed("A-{i}", 1, true) }

  // Each apartment has 30 lines of one entry, and 9 percentages of 31.
  bases = List.filled_by(30, i => "rate_{i}")
  for name in bases { twins.set_rule(name, 1, Rule { way: :rate(1, none) }) }
  for i in 0..9 {
    twins.set_rule("tax_{i}", 1, Rule { way: :percent(1, bases) })
  }

  _ = draft(twins.state, treasurer(), month(1), now) catch refusal {
    expect refusal.sentence() is some((_, [(_, message)]))
      and message == "A run can have 300,000 entries, and the lines for 2026-01 alone are more."
    return
  }

  panic("309,000 entries are too many")
}

// A line or an adjustment is one entry, and so is each line that its percentage lists.
fn entries(workings: [Working?]) -> Int {
  workings.size + workings.sum(it => if it is some(:percent(found)) { found.of.size } else { 0 })
}

// Drafts the same run again, under quotas on both sides of what it needs. No month is skipped this
// time, so it also checks that skipping those that need no adjusting changes no bill.
fn Twins.check_quotas(self, ready: Draft) {
  lines = ready.bills.sum(it => entries(it.1.lines.map(line => some(line.working))))
  adjustments = ready.bills.sum(it => entries(it.1.adjustments.map(found => found.working)))
  (society, issued) = (access.society(@state, treasurer()), @state.runs.all().keys())
  (charged, accounts) = add_up(@state, treasurer(), society, issued)
  due = sheet.work_out(society, ready.month)
  reworked =
    billing.rework(society, issued, charged).map(it => Reworked { ..it, needs_adjusting: true })
  accrued = accrue(@state, society, accounts, reworked, ready.month)

  // Balances are carried forward afterward, and use no quota.
  whole = ready.bills.map(((id, bill)) => (id, Bill { ..bill, carried: none }))

  for for_lines in [0, max(lines - 1, 0), lines, 1_000] {
    for for_adjustments in [0, max(adjustments - 1, 0), adjustments, 1_000] {
      quota = Quota { lines: for_lines, adjustments: for_adjustments }
      if lines > quota.lines {
        expect billing.draft(society, due, reworked, charged, accrued, quota) fails :lines(_)
      } else if adjustments > quota.adjustments {
        expect billing.draft(society, due, reworked, charged, accrued, quota) fails :adjustments
      } else {
        expect billing.draft(society, due, reworked, charged, accrued, quota) == whole
      }
    }
  }
}

test "a run is whole within both quotas, and otherwise names the first that it passes" (seed: u32) {
  set_time_limit(120s)
  var rng = random.new(seed), twins = Twins(edit rng)
  for _ in 0..6 {
    ready = twins.draft_after(it => {
      for _ in 0..6 { it.edit_at_random(edit rng) }
      for _ in 0..4 { it.edit_accounts_at_random(edit rng) }
    }) else continue

    twins.check_quotas(ready)
    twins.issue(ready)
  }
}

test "a due date has passed from the first moment of the next day in Mumbai" {
  var state = State(), terms = Timeline<interest.Terms>()
  terms.set(month(1), interest.Terms { percent: 0.0001, due_day: 15 })
  state.interest.put(interest.name, terms)

  // A run from before there were payments was due on its month's last day.
  state.runs.put(month(1), Run { issued_at: now })
  midnight = time.parse("2026-02-01T00:00:00+05:30") else panic("that's a time")
  expect check_due(state, month(2), midnight - 1us) fails _
  check_due(state, month(2), midnight)
}
