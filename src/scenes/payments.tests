// Recording and reversing payments, and the balances that they leave.
import json
import tasks
import server/scenarios
import /src/main { with_server }
import ./steps {
  Officers, issue, log_in, move_in, pay, reverse_payment, set_clock, set_up_flat_rate,
}

test "a wrong payment or reversal is refused, and uses up no receipt" with scenarios {
  with_server(() => {
    Officers { treasurer, secretary } = set_up_flat_rate()
    for amount in ["0", "-5", "1.005", "1000000000.01"] {
      expect pay(treasurer, "A-1", amount, "2026-01-15").status() == 400
    }

    expect pay(treasurer, "A-1", "1", "2026-02-30").status() == 400
    expect pay(treasurer, "C-1", "1", "2026-01-15").status() == 404
    expect pay(secretary, "A-1", "1", "2026-01-15").status() == 403
    expect pay(treasurer, "A-1", "0.01", "2026-01-15").int_at("receipt") == 1
    for text in [Text(""), "two\nlines", "x".repeat(81)] {
      body = json.object().put("amount", 1).put("date", "2026-01-15").put("reference", text)
      expect treasurer.post("/apartments/A-1/payments", body.finish()).status() == 400
      expect reverse_payment(treasurer, 1, text).status() == 400
    }

    for receipt in [-1, 0, 2] { expect reverse_payment(treasurer, receipt).status() == 404 }
    expect reverse_payment(secretary, 1).status() == 403
    expect pay(treasurer, "A-2", "1000000000", "2026-01-15").int_at("receipt") == 2
  })
}

test "a payment may be dated up to today in Mumbai" with scenarios {
  with_server(() => {
    treasurer = set_up_flat_rate().treasurer
    set_clock("2027-03-01T23:59:58+05:30")
    expect pay(treasurer, "A-1", "1", "2027-03-01").status() == 201
    refusal = pay(treasurer, "A-1", "1", "2027-03-02")
    expect refusal.status() == 400 and refusal.text_at("field") == "date"
    set_clock("2027-03-02T00:00:00+05:30")
    expect pay(treasurer, "A-1", "1", "2027-03-02").status() == 201
  })
}

test "payments sent at once get a receipt each, and one of two reversals succeeds" with scenarios {
  with_server(() => {
    treasurer = set_up_flat_rate().treasurer
    _ = pay(treasurer, "A-1", "5", "2026-01-15")
    replies = simulate(only: [], () => tasks.map_index(4, i => {
      if i < 2 { pay(treasurer, "A-1", "1", "2026-01-15") } else { reverse_payment(treasurer, 1) }
    }))

    expect replies[..2].map(it => it.int_at("receipt")).sorted() == [2, 3]
    expect replies[2..].map(it => it.status()).sorted() == [201, 409]
    expect reverse_payment(treasurer, 1).text_at("error") == "already_reversed"
  })
}

test "whatever fails, a payment is recorded once, and the receipts have no gap" with scenarios {
  with_server(() => {
    treasurer = set_up_flat_rate().treasurer
    keyed = treasurer.with_header("idempotency-key", "cheque")
    reply = simulate(() => pay(keyed, "A-1", "5", "2026-01-15"))
    if reply.end is :status(201) {
      expect treasurer.get("/apartments/A-1/account").json_at("balance") == "-5.00"
    }

    expect pay(keyed, "A-1", "5", "2026-01-15").int_at("receipt") == 1
    expect pay(treasurer, "A-1", "1", "2026-01-15").int_at("receipt") == 2
    expect treasurer.get("/apartments/A-1/account").json_at("balance") == "-6.00"
  })
}

test "an account has its balance and every payment, for its residents and the officers"
    with scenarios {
  with_server(() => {
    Officers { treasurer, secretary } = set_up_flat_rate()
    ann = move_in(secretary, "ann", "A-1")
    cheque = `{"amount":600,"date":"2026-01-20","reference":"Cheque 12"}`
    expect treasurer.post("/apartments/A-1/payments", cheque).status() == 201
    expect ann.get("/apartments/A-1/account").json_at("balance") == "-600.00"

    _ = issue(treasurer, "2026-01")
    _ = pay(treasurer, "A-2", "7", "2026-01-10")
    _ = pay(treasurer, "A-1", "0.01", "2026-01-10")
    _ = reverse_payment(treasurer, 1)
    for reader in [ann, treasurer, secretary] {
      expect reader.get("/apartments/A-1/account").body
        == `{"apartment":"A-1","balance":999.99,"payments":[{"receipt":1,"date":"2026-01-20",`
          + `"amount":600.00,"reference":"Cheque 12","reversal":{"reason":"Bounced"}},`
          + `{"receipt":3,"date":"2026-01-10","amount":0.01}]}`
      expect reader.get("/apartments/C-1/account").status() == 404
    }

    expect ann.get("/apartments/A-2/account").status() == 404
    expect log_in("chair").get("/apartments/A-1/account").status() == 404
    expect ann.get("/arrears").status() == 403
  })
}

test "the arrears have those who owe, largest first and then by id" with scenarios {
  with_server(() => {
    Officers { treasurer, secretary } = set_up_flat_rate()
    expect secretary.get("/arrears").body == `{"apartments":[],"total":0.00}`
    _ = issue(treasurer, "2026-01")
    _ = pay(treasurer, "A-1", "999.99", "2026-01-10")
    expect secretary.get("/arrears").body
      == `{"apartments":[{"id":"A-2","balance":1000.00},{"id":"A-3","balance":1000.00},`
        + `{"id":"A-1","balance":0.01}],"total":2000.01}`

    _ = pay(treasurer, "A-1", "0.01", "2026-01-10")
    _ = pay(treasurer, "A-2", "5000", "2026-01-10")
    expect treasurer.get("/arrears").body
      == `{"apartments":[{"id":"A-3","balance":1000.00}],"total":1000.00}`
  })
}

test "a bill lists what was recorded since the last, and carries the balance forward"
    with scenarios {
  with_server(() => {
    treasurer = set_up_flat_rate().treasurer
    _ = pay(treasurer, "A-1", "300", "2026-06-01")
    _ = issue(treasurer, "2026-01")
    january = treasurer.get("/apartments/A-1/bills/2026-01").body
    expect january.ends_with(
      `"total":1000.00,"due_date":"2026-01-31","previous_balance":0.00,`
        + `"payments":[{"receipt":1,"date":"2026-06-01","amount":300.00}],"payable":700.00}`
    )

    _ = pay(treasurer, "A-1", "2500", "2026-01-20")
    _ = reverse_payment(treasurer, 1)
    _ = pay(treasurer, "A-1", "0.01", "2025-12-31")
    preview = treasurer.get("/previews/2026-02/bills/A-1").body
    for month in ["2026-02", "2026-03"] { _ = issue(treasurer, month) }

    expect treasurer.get("/apartments/A-1/bills/2026-01").body == january
    expect treasurer.get("/apartments/A-1/bills/2026-02").body == preview
    expect treasurer.get("/apartments/A-1/bills/2026-02/text").body == """
      Bill for A-1, 2026-02

      Charges
        The upkeep charge                                         ₹1,000.00
          ₹1000 an apartment is ₹1,000.00.

        Total                                                     ₹1,000.00
        Previous balance                                            ₹700.00

      Less payments
        Receipt 2, dated 2026-01-20                               ₹2,500.00
        Reversal of receipt 1, dated 2026-06-01                    -₹300.00
        Receipt 3, dated 2025-12-31                                   ₹0.01

        Payable, due 2026-02-28                                    -₹500.01

      """
    expect treasurer.get("/apartments/A-1/bills/2026-03").body
      .ends_with(`"previous_balance":-500.01,"payments":[],"payable":499.99}`)
  })
}

test "a payment causes no bill, and waits for the apartment's next" with scenarios {
  with_server(() => {
    Officers { treasurer, secretary } = set_up_flat_rate()
    _ = secretary.patch("/apartments/A-1/from/2026-02", `{"billed":false}`)
    _ = secretary.patch("/apartments/A-1/from/2026-03", `{"billed":true}`)
    _ = issue(treasurer, "2026-01")
    _ = pay(treasurer, "A-1", "400", "2026-01-20")
    for month in ["2026-02", "2026-03"] { _ = issue(treasurer, month) }

    expect treasurer.get("/apartments/A-1/bills/2026-02").status() == 404
    march = treasurer.get("/apartments/A-1/bills/2026-03")
    expect march.int_at("payments.size") == 1 and march.json_at("payable") == "1600.00"
  })
}
