// The totals of a run, for the officers.
import json { Json }
import time { YearMonth }
import ./bill { Adjustment, Bill }
import ./money { Money }

pub data Summary {
  total: Money,
  heads: Map<Text, Money>,
  corrections: List<Correction>,
  bills: Map<Text, Money>,
}

pub Summary is Json

// The adjustments to one head of an earlier month. `net` is 0 if a share was only redistributed.
pub data Correction { month: YearMonth, head: Text, apartments: Int = 0, net: Money = 0 }

pub fn summarize(bills: [(Text, Bill)]) -> Summary {
  var heads = Map<Text, Money>(), corrections = Map<(YearMonth, Text), Correction>()
  for (_, bill) in bills {
    for line in bill.lines { heads.get_or_insert(line.head, 0) += line.amount }
    for Adjustment { month, head, amount, .. } in bill.adjustments {
      edit correction = corrections.get_or_insert((month, head), Correction { month, head })
      correction.apartments += 1
      correction.net += amount
    }
  }

  Summary {
    total: bills.sum(((_, bill)) => bill.total()),
    heads,
    corrections: corrections.values().sorted_by(it => (it.month, it.head[..])),
    bills: Map.of(bills, ((id, bill)) => (id, bill.total())),
  }
}
