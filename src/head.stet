// Charge heads, which are the lines of a bill.
import graph { Graph }
import json { Json }
import time { YearMonth }
import ./field { Name }
import ./label { Label }
import ./money { Amount, FourPlaces }
import ./timeline { Timeline }

pub type Rate = FourPlaces where 0 <= it <= 1_000_000_000
pub type Percent = FourPlaces where 0 <= it <= 1_000

pub type Bases = List<Name>
  where 1 <= it.size <= 30 and Set.of(it).size == it.size, "must name 1 to 30 heads, each once"

// `per` and `by` name a field. Without one, every apartment counts as 1.
pub data ByRate { rate: Rate, per: Name? = none }
pub data ByShare { total: Amount, by: Name? = none }
pub data ByPercent { percent: Percent, of: Bases }

pub type Method = rate(ByRate) | share(ByShare) | percent(ByPercent) | stopped
pub Method is Json { tag = :member("type") }

// How a head is charged. `cap` is the most that one apartment pays in a month, and `only_if` and
// `exempt_if` name flags.
pub data Terms {
  method: Method,
  cap: Amount? = none,
  only_if: Set<Text> = Set(),
  exempt_if: Set<Text> = Set(),
  exempt_apartments: Set<Text> = Set(),
  whole_rupees: Bool = false,
}

pub Terms is Json

// An entry may list every apartment, so the terms are shared, and copying a head doesn't copy them.
pub data Head { label: Label, terms: Timeline<Frozen<Terms>> = Timeline() }

// The positions of the heads that these terms are a percentage of. Here and below, `heads` is in
// the order of their names.
pub fn base_positions(heads: [(Text, Head)], terms: Terms) -> List<Int> {
  claim are_bases(result, heads, terms)

  :percent(by) = terms.method else return []
  by.of.map(name => {
    position = heads.partition_point(it => it.0 < name)
    if heads[position].0 != name { panic("heads are never removed") }
    position
  })
}

pub spec fn are_bases(positions: [Int], heads: [(Text, Head)], terms: Terms) -> Bool {
  :percent(by) = terms.method else return positions.size == 0
  positions.size == by.of.size and every i, position in positions {
    0 <= position < heads.size and heads[position].0 == by.of[i]
  }
}

// Returns the heads' positions, with each percentage after the heads that it's a percentage of, or
// none if one depends on itself.
pub fn order(heads: [(Text, Head)], month: YearMonth) -> List<u32>? {
  claim if result is some(positions) {
    every wanted in 0..heads.size {
      any position in positions { Int(position) == wanted }
    }
  }

  edges = heads.map(((_, head)) => base_positions(heads, head.terms.at(month) else return []))
  Graph.of_lists(edges).reverse_toposort() catch _ { return none }
}

// Returns the first month in which a head is a percentage of itself, directly or through others,
// after an edit to the head `name` that's dated `from`. Any circle has to pass through that head,
// and can't begin earlier.
pub fn first_circular_month(heads: [(Text, Head)], name: Str, from: YearMonth) -> YearMonth? {
  var changes = List<(YearMonth, Int)>()
  for position, (_, head) in heads {
    changes.push((from, position))
    for entry in head.terms.entries {
      if entry.from > from { changes.push((entry.from, position)) }
    }
  }

  changes.sort_by(it => it.0)
  edited = heads.find_where(it => it.0 == name) else panic("the head has been saved")
  var bases = List.filled(heads.size, List<Int>())
  for in_month in changes.chunks_by(it => it.0) {
    for (month, position) in in_month {
      bases[position] = base_positions(heads, heads[position].1.terms.at(month) else continue)
    }

    if depends_on_itself(bases, edited) { return in_month[0].0 }
  }

  none
}

fn depends_on_itself(bases: [List<Int>], start: Int) -> Bool {
  var is_reached = List.filled(bases.size, false), waiting: List<Int> = [start]
  while waiting.pop() is some(position) {
    for base in bases[position] {
      if not is_reached[base] { waiting.push(base) }
      is_reached[base] = true
    }
  }

  is_reached[start]
}
