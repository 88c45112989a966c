// A payment that's sent more than once.
import tasks
import server/scenarios { Reply, TestClient, kill, start }
import /src/main { with_server }
import ./steps { appoint, pay, reverse_payment, set_up_flat_rate }

fn is_refused_as(reply: Reply, receipt: Int) -> Bool {
  reply.status() == 409
    and reply.text_at("error") == "already_recorded"
    and reply.text_at("message") == "That payment has already been recorded, as receipt {receipt}."
}

test "a cheque gets one receipt, however it's sent, until it's reversed" with scenarios {
  with_server(() => {
    (tara, tom) = (set_up_flat_rate().treasurer, appoint("tom", :treasurer))
    keyed = tara.with_header("idempotency-key", "cheque")
    for _ in 0..2 {
      expect pay(keyed, "A-1", "300", "2026-01-15", "Cheque 12").int_at("receipt") == 1
    }

    for _ in 0..2 {
      for (by, amount) in [
        (tara, "300"),
        (tom.with_header("idempotency-key", "cheque"), "300"),
        (tara, "300.00"),
      ] {
        expect is_refused_as(pay(by, "A-1", amount, "2026-01-15", "Cheque 12"), 1)
      }

      kill()
      start([])
    }

    expect pay(tara, "A-2", "300", "2026-01-15", "Cheque 12").int_at("receipt") == 2
    expect pay(tara, "A-1", "301", "2026-01-15", "Cheque 12").int_at("receipt") == 3
    expect pay(tara, "A-1", "300", "2026-01-16", "Cheque 12").int_at("receipt") == 4
    expect pay(tara, "A-1", "300", "2026-01-15", "Cheque 13").int_at("receipt") == 5
    for receipt in [6, 7] {
      expect pay(tara, "A-1", "300", "2026-01-15").int_at("receipt") == receipt
    }

    expect reverse_payment(tara, 1).status() == 201
    replies = simulate(only: [], () => {
      tasks.map_index(10, _ => pay(tara, "A-1", "300", "2026-01-15", "Cheque 12"))
    })

    expect replies.count(it => it.status() == 201 and it.int_at("receipt") == 8) == 1
    expect replies.count(it => is_refused_as(it, 8)) == 9
    expect tara.get("/apartments/A-1/account").json_at("balance") == "-1801.00"
  })
}

test "a key lasts a day and belongs to one member, and a reference outlasts it" with scenarios {
  with_server(() => {
    (tara, tom) = (set_up_flat_rate().treasurer, appoint("tom", :treasurer))
    cash = tara.with_header("idempotency-key", "cash")
    cheque = tara.with_header("idempotency-key", "cheque")
    for _ in 0..2 {
      expect pay(cash, "A-1", "300", "2026-01-15").int_at("receipt") == 1
      expect pay(cheque, "A-1", "300", "2026-01-15", "Cheque 12").int_at("receipt") == 2
      scenarios.move_clock(23h)
    }

    expect pay(cash, "A-1", "300", "2026-01-15").int_at("receipt") == 3
    expect pay(tom.with_header("idempotency-key", "cash"), "A-1", "300", "2026-01-15")
        .int_at("receipt")
      == 4
    expect is_refused_as(pay(cheque, "A-1", "300", "2026-01-15", "Cheque 12"), 2)
  })
}

// There are few values of each part, so that payments often differ in just one, or in none.
table Reference | text: Str? {
  left_out      | none
  cheque        | "Cheque 12"
  in_lower_case | "cheque 12"
}

data Slip { is_neighbors: Bool, is_larger: Bool, is_later: Bool, reference: Reference }

type Entry =
  | records(Slip, by_colleague: Bool)
  | records_again(u8, by_colleague: Bool)
  | reverses(u8)
  | restart

type Entries = List<Entry> where it.size <= 30

// The payments that should be on record, by their receipts from 1, and the reversed receipts.
type ReceiptBook { slips: List<Slip> = [], reversed: Set<Int> = Set() }

fn ReceiptBook.record(edit self, by: TestClient, slip: Slip) {
  id = if slip.is_neighbors { "A-2" } else { "A-1" }
  amount = if slip.is_larger { "300.01" } else { "300" }
  date = if slip.is_later { "2026-01-16" } else { "2026-01-15" }
  reply = pay(by, id, amount, date, slip.reference.text)
  for at, it in @slips {
    if it == slip and slip.reference is not :left_out and not @reversed.has(at + 1) {
      expect is_refused_as(reply, at + 1)
      return
    }
  }

  @slips.push(slip)
  expect reply.int_at("receipt") == @slips.size
}

test "a payment is refused just when an unreversed one has the same details and reference" (
  entries: Entries,
) with scenarios {
  set_time_limit(120s)
  with_server(() => {
    (tara, tom) = (set_up_flat_rate().treasurer, appoint("tom", :treasurer))
    var book = ReceiptBook {}
    for entry in entries {
      match entry {
        :records(slip, by_colleague) => book.record(if by_colleague { tom } else { tara }, slip)
        :records_again(n, by_colleague) => if not book.slips.is_empty() {
          book.record(if by_colleague { tom } else { tara }, book.slips[n % book.slips.size])
        }
        :reverses(n) => if not book.slips.is_empty() {
          receipt = 1 + n % book.slips.size

          // A reason that reads like a reference isn't one.
          status = reverse_payment(tara, receipt, "Cheque 12").status()
          expect status == if book.reversed.has(receipt) { 409 } else { 201 }
          book.reversed.add(receipt)
        }
        :restart => {
          kill()
          start([])
        }
      }
    }

    accounts = ["A-1", "A-2"].map(id => tara.get("/apartments/{id}/account"))
    expect accounts.sum(it => it.int_at("payments.size")) == book.slips.size
  })
}
