// These break each rule in `State.rules` on purpose. The routes never do, so nothing else would
// notice if a rule were weakened.
import ./examples { change_by, month }
import ./money { Money }

fn add_bill(edit state: State, id: Str, number: Int) {
  state.bills.put((id, month(number)), Private(id, FirstPage { later_pages: 1 }))
  state.later_pages.put((id, month(number), 0), Private(id, []))
}

fn add_run(edit state: State, number: Int) {
  state.runs.put(month(number), Run { issued_at: Moment.epoch() })
  add_bill(edit state, "A", number)
}

fn society() -> State {
  var state = State {}
  state.fields.put("area", Field { kind: :number })
  state.heads.put("water", Head { label: "Water" })
  state.apartments.put("A", Private("A", Apartment {}))
  add_run(edit state, 3)
  state.post("A", paid(1))
  state
}

fn is_allowed(role: Role, make_edit: fn(edit State)) -> Bool {
  // The role that the member had when their request began makes no difference.
  verdicts = Role.all.map(signed_in_as => passes_rules(change_by(role, signed_in_as), make_edit))
  expect verdicts.all(it => it == verdicts[0])
  verdicts[0]
}

fn passes_rules(take tx: Tx, make_edit: fn(edit State)) -> Bool {
  before = society()
  var after = copy before
  make_edit(edit after)
  saved_state.run_rules(before, after, edit tx)
  tx.broken_rule is none
}

test "only the treasurer sets charges and issues bills" {
  role = each(Role.all)
  expect is_allowed(role, state => add_fields(edit state, 1)) == (role is :treasurer)
  expect is_allowed(role, state => add_heads(edit state, 1)) == (role is :treasurer)
  expect is_allowed(role, state => add_run(edit state, 4)) == (role is :treasurer)
  expect is_allowed(role, state => state.interest.put(interest.name, Timeline()))
    == (role is :treasurer)
}

test "a field never changes" {
  expect is_allowed(:treasurer, state => state.fields.put("let_out", Field { kind: :flag }))
  expect not is_allowed(:treasurer, state => state.fields.put("area", Field { kind: :flag }))
  expect not is_allowed(:treasurer, state => state.fields.remove("area"))
}

fn add_fields(edit state: State, count: Int) {
  for i in 0..count { state.fields.put("field_{i}", Field { kind: :flag }) }
}

test "there are at most 50 fields" {
  expect is_allowed(:treasurer, state => add_fields(edit state, 49))
  expect not is_allowed(:treasurer, state => add_fields(edit state, 50))
}

fn add_apartments(edit state: State, count: Int) {
  for i in 0..count { state.apartments.put("{i}", Private("{i}", Apartment {})) }
}

test "only the secretary changes apartments" {
  role = each(Role.all)
  expect is_allowed(role, state => add_apartments(edit state, 1)) == (role is :secretary)

  residency = Residency { since: Moment.epoch() }
  expect is_allowed(role, state => state.residents.put(("A", "ann"), residency))
    == (role is :secretary)
}

test "an apartment is never removed, and owns its row" {
  expect not is_allowed(:secretary, state => state.apartments.remove("A"))
  expect not is_allowed(:secretary, state => state.apartments.put("B", Private("A", Apartment {})))
}

test "there are at most 1,000 apartments" {
  expect is_allowed(:secretary, state => add_apartments(edit state, 999))
  expect not is_allowed(:secretary, state => add_apartments(edit state, 1_000))
}

fn add_heads(edit state: State, count: Int) {
  for i in 0..count { state.heads.put("head_{i}", Head { label: "Head" }) }
}

test "a head is never removed, and there are at most 100" {
  expect not is_allowed(:treasurer, state => state.heads.remove("water"))
  expect is_allowed(:treasurer, state => add_heads(edit state, 99))
  expect not is_allowed(:treasurer, state => add_heads(edit state, 100))
}

test "an issued bill never changes" {
  line = bill.Line { head: "water", label: "Water", amount: 0, working: :exempt(bill.Exemption {}) }
  key = (Text("A"), month(3))
  expect not is_allowed(:treasurer, state => state.bills.put(key, Private("A", FirstPage {
    lines: [line],
  })))

  expect not is_allowed(:treasurer, state => state.bills.remove(key))
  expect not is_allowed(:treasurer, state => state.runs.remove(month(3)))
  expect not is_allowed(:treasurer, state => state.later_pages.remove(("A", month(3), 0)))
}

test "a bill is issued with its month's run, and belongs to its apartment" {
  expect not is_allowed(:treasurer, state => add_bill(edit state, "B", 3))
  expect not is_allowed(:treasurer, state => add_bill(edit state, "A", 4))
  expect not is_allowed(:treasurer, state => {
    add_run(edit state, 4)
    state.bills.put(("B", month(4)), Private("A", FirstPage {}))
  })
}

test "a later page is issued with its month's run too, and belongs to its apartment" {
  (number, owner) = (each(3, 4, 5), each("A", "B"))
  is_saved = is_allowed(:treasurer, state => {
    add_run(edit state, 4)
    state.later_pages.put(("A", month(number), 1), Private(owner, []))
  })

  expect is_saved == (number == 4 and owner == "A")
}

test "months are billed in order, one at a time" {
  expect not is_allowed(:treasurer, state => add_run(edit state, each(2, 5)))
  expect not is_allowed(:treasurer, state => for number in [4, 5] { add_run(edit state, number) })
}

fn paid(rupees: Int) -> Posting {
  Posting { receipt: rupees, date: month(3).first_day(), amount: Money(rupees) }
}

test "only the treasurer records and reverses payments" {
  (role, posting) = (each(Role.all), each(paid(2), paid(1).reversal("Bounced")))
  expect is_allowed(role, state => state.post("A", posting)) == (role is :treasurer)
}

test "a payment or a reversal never changes, and belongs to its apartment" {
  expect not is_allowed(:treasurer, state => state.postings.put(("A", 0), Private("A", paid(2))))
  expect not is_allowed(:treasurer, state => state.postings.remove(("A", 0)))
  expect not is_allowed(:treasurer, state => state.postings.put(("A", 1), Private("B", paid(2))))
}

fn cheque(receipt: Int) -> Posting { Posting { ..paid(300), receipt, note: "Cheque 12" } }

test "a payment with a reference isn't recorded again unless it was reversed" {
  expect not is_allowed(
    :treasurer,
    state => for receipt in [2, 3] { state.post("A", cheque(receipt)) },
  )
  expect is_allowed(:treasurer, state => {
    for it in [cheque(2), cheque(2).reversal("Cheque 12"), cheque(3)] { state.post("A", it) }
  })
}

test "a payment that's made for no member is refused, and doesn't panic" {
  nobody = saved_state.fake_tx("", Moment.epoch())
  expect not passes_rules(nobody, state => state.post("A", cheque(2)))
}
