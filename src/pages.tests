import ./examples { month }
import ./money { Money }

// No two adjustments are alike, even on different bills.
fn long_bill(head: Str, count: Int) -> Bill {
  Bill {
    lines: [Line { head, label: head, amount: 0, working: :exempt(bill.Exemption {}) }],
    adjustments: List.filled_by(count, i => {
      Adjustment {
        month: month(1),
        head,
        label: head,
        amount: Money(-i),
        charged: Money(i),
        due: 0,
      }
    }),
  }
}

test "a bill reads back whole, wherever its pages end, and whatever is stored beside it" {
  count = each(0, 1, 2) * adjustments_per_page + each(0, 1, adjustments_per_page - 1)
  keys = [("A", month(2)), ("A", month(3)), ("B", month(2))]
  var state = State()
  for (id, billed) in keys {
    insert(edit state, id, billed, long_bill("{id} {billed}", count))
  }

  expect state.later_pages.size() == keys.size * (max(count - 1, 0) / adjustments_per_page)
  for (id, billed) in keys {
    expect read(state, private_rows.read_as(id), id, billed) == long_bill("{id} {billed}", count)
  }

  expect read(state, private_rows.read_as("B"), "B", month(3)) is none
}
