// An edit has to fit in a request, whatever the other heads hold.
import tasks
import /src/head { ByPercent, ByRate }
import /src/timeline

fn name_of(number: Int) -> Name { Name(number.zero_pad(32)) }

fn month_at(count: Int) -> YearMonth {
  YearMonth { year: 2000 + count / 12, month: 1 + count % 12 }
}

// A percentage of the `bases` heads before this one, or a rate if that's none.
fn terms_for(number: Int, bases: Int, exempt: Int) -> Frozen<Terms> {
  of = List.filled_by(min(number, bases), i => name_of(number - 1 - i))
  Frozen.of(Terms {
    method: if of.is_empty() {
      :rate(ByRate { rate: 1 })
    } else {
      :percent(ByPercent { percent: 1, of })
    },
    exempt_apartments: Set.of(List.filled_by(exempt, i => i.zero_pad(32))),
  })
}

// 99 heads, of which no two change in the same month.
fn society(entries: Int, bases: Int, exempt: Int) -> State {
  var state = State()
  for number in 0..99 {
    terms = terms_for(number, bases, exempt)
    var it = Head { label: "Head" }
    for i in 0..entries { it.terms.set(month_at(99 * i + number), terms) }
    state.heads.put(name_of(number), it)
  }

  state
}

// A request may have 256 MiB, and the slowest machine should still be well within its time.
const budget = tasks.Limits { cpu: :total(10s), memory: 16 << 20 }

test "a head is added, and a circle refused, in little time and memory whatever the others hold" {
  set_time_limit(120s)
  state =
    society(entries: each(1, 50, timeline.max_entries), bases: each(0, 30), exempt: each(0, 1_000))
  tasks.isolated(limits: budget, () => {
    var edited = copy state, added = Head { label: "Head" }
    added.terms.set(month_at(0), terms_for(99, 30, 1_000))
    save_terms(edit edited, name_of(99), added, month_at(0))

    // This makes a circle of two, after every other entry. One is withdrawn to leave room for it.
    var other = edited.heads.get(name_of(98)) else panic("it was added")
    _ = other.terms.withdraw(month_at(98))
    other.terms.set(month_at(60_000), terms_for(100, 1, 0))
    save_terms(edit edited, name_of(98), other, month_at(98)) catch refusal {
      expect refusal.sentence() is some((_, [(_, message)]))
        and message == "A head would be a percentage of itself in 7000-01."
      return
    }

    panic("the circle was saved")
  })
}
