import ./examples { month, record, set_terms, three_apartments }

// A month's bills for a society that charges no interest.
pub fn draft_month(
  society: Society,
  number: Int,
  issued: [YearMonth],
  charged: Ledger,
  quota: Quota = run_quota,
) -> List<(Text, Bill)> {
  due = sheet.work_out(society, month(number))
  no_interest: List<Accrued> = society.apartments.map(_ => Map())
  draft(society, due, rework(society, issued, charged), charged, no_interest, quota)
}

// Each run's bills, from January on.
type Runs { all: List<List<(Text, Bill)>> = [] }

fn Runs.draft_next(self, society: Society) -> List<(Text, Bill)> {
  var charged = Ledger(society.apartments.size)
  for i, bills in @all {
    for (id, bill) in bills {
      row = society.apartments.find_where(it => it.0 == id) else panic("it was billed")
      charged.add_bill(row, month(i + 1), bill)
    }
  }

  draft_month(society, @all.size + 1, List.filled_by(@all.size, i => month(i + 1)), charged)
}

// Issues the next month, and returns its adjustments.
fn Runs.issue(edit self, society: Society) -> List<Text> {
  bills = @draft_next(society)
  @all.push(bills)
  bills.flat_map(((id, bill)) => {
    bill.adjustments.map(it => "{id} {it.head} {it.month.month} {it.amount}")
  })
}

fn society_with_water() -> Society {
  var society = three_apartments()
  set_terms(edit society, "water", 1, `{"method":{"type":"share","total":100,"by":"area"}}`)
  society
}

test "a correction is itemized by month on the next bill, and on no later one" {
  var society = society_with_water(), runs = Runs {}
  for _ in 1..=3 { expect runs.issue(society) == [] }
  record(edit society, 0, "area", 2, :number(1_500))
  expect runs.issue(society) == [
    "A-1 water 2 25.00", "A-1 water 3 25.00",
    "A-2 water 2 -8.33", "A-2 water 3 -8.33",
    "B-1 water 2 -16.67", "B-1 water 3 -16.67",
  ]

  expect runs.issue(society) == []
}

test "a correction of a correction bills only the difference" {
  var society = society_with_water(), runs = Runs {}
  set_terms(edit society, "water", 2, `{"method":{"type":"stopped"}}`)
  _ = runs.issue(society)
  set_terms(edit society, "water", 1, `{"method":{"type":"rate","rate":25}}`)
  expect runs.issue(society) == ["B-1 water 1 -25.00"]
  set_terms(edit society, "water", 1, `{"method":{"type":"rate","rate":20},"cap":25}`)
  expect runs.issue(society) == ["A-1 water 1 -5.00", "A-2 water 1 -5.00", "B-1 water 1 -5.00"]
  expect runs.all[2][2].1.adjustments[0] is Adjustment { charged, due, .. }
    and charged == 25
    and due == 20
}

test "a correction that's undone before the next run leaves no trace" {
  var society = society_with_water(), runs = Runs {}
  record(edit society, 0, "area", 1, :number(500))
  _ = runs.issue(society)
  record(edit society, 0, "area", 1, :number(900))
  expect runs.draft_next(society)[0].1.adjustments.size == 1
  record(edit society, 0, "area", 1, :number(500))
  expect runs.issue(society) == []
}

test "an apartment that should never have been billed gets a bill with just its refund" {
  var society = society_with_water(), runs = Runs {}
  _ = runs.issue(society)
  society.apartments[2].1.billed.set(month(1), false)
  expect runs.issue(society) == ["A-1 water 1 25.00", "A-2 water 1 25.00", "B-1 water 1 -50.00"]

  refund = runs.all[1][2].1
  expect refund.lines == [] and refund.total() == -50 and refund.adjustments[0].working is none
  expect runs.draft_next(society).size == 2
}

test "lines, adjustments and a percentage's parts all count toward a run's quota" {
  var society = society_with_water()
  set_terms(edit society, "tax", 1, `{"method":{"type":"percent","percent":18,"of":["water"]}}`)
  expect quota_refusal(society, [month(1)], Quota { lines: 9, adjustments: 9 }) is none
  expect quota_refusal(society, [month(1)], Quota { lines: 9, adjustments: 8 }) == :adjustments
  expect quota_refusal(society, [month(1)], Quota { lines: 8, adjustments: 9 }) == :lines(month(2))
}

// February's run, when all of the `issued` months' charges are missing.
fn quota_refusal(society: Society, issued: [YearMonth], quota: Quota) -> TooManyEntries? {
  bills = draft_month(society, 2, issued, Ledger(3), quota) catch TooManyEntries(it) { return it }

  expect bills.size == 3
  none
}

test "the quota's refusal blames corrections just when the run would fit without them" {
  var society = society_with_water()
  set_terms(edit society, "tax", 1, `{"method":{"type":"percent","percent":18,"of":["water"]}}`)
  quota = Quota { lines: each(0..18), adjustments: each(0..9) }
  refusal = quota_refusal(society, [month(1)], quota) else panic("its adjustments have 9 entries")
  expect refusal.message().contains("Correct") == (quota_refusal(society, [], quota) is none)
}
