// Charge heads, which are the lines of a bill.
import graph { Graph }
import json { Json }
import time { YearMonth }
import ./field { Name }
import ./money { Amount }
import ./timeline { Timeline }

pub type Label = Text where is_label(it), "must be one line of 1 to 80 characters"

fn is_label(text: Str) -> Bool {
  not text.is_blank()
    and text.char_count() <= 80
    and not text.chars.any(c => c.is_unsafe_to_print())
}

pub type FourPlaces = Decimal(4)
pub type Rate = FourPlaces where 0 <= it <= 1_000_000_000
pub type Percent = FourPlaces where 0 <= it <= 1_000

pub type Bases = List<Name>
  where 1 <= it.size <= 30 and Set.of(it).size == it.size, "must name 1 to 30 heads, each once"

// `per` and `by` name a field. Without one, every apartment counts as 1.
pub data ByRate { rate: Rate, per: Name? = none }
pub data ByShare { total: Amount, by: Name? = none }
pub data ByPercent { percent: Percent, of: Bases }

pub type Method = rate(ByRate) | share(ByShare) | percent(ByPercent) | stopped
pub Method is Json { tag = :member("type") }

// How a head is charged. `cap` is the most that one apartment pays in a month, and `only_if` and
// `exempt_if` name flags.
pub data Terms {
  method: Method,
  cap: Amount? = none,
  only_if: Set<Text> = Set(),
  exempt_if: Set<Text> = Set(),
  exempt_apartments: Set<Text> = Set(),
  whole_rupees: Bool = false,
}

pub Terms is Json

pub data Head { label: Label, terms: Timeline<Terms> = Timeline() }

// The positions of the heads that these terms are a percentage of. Here and below, `heads` is in
// the order of their names.
pub fn base_positions(heads: [(Text, Head)], terms: Terms) -> List<Int> {
  claim are_bases(result, heads, terms)

  :percent(by) = terms.method else return []
  by.of.map(name => {
    position = heads.partition_point(it => it.0 < name)
    if heads[position].0 != name { panic("heads are never removed") }
    position
  })
}

pub spec fn are_bases(positions: [Int], heads: [(Text, Head)], terms: Terms) -> Bool {
  :percent(by) = terms.method else return positions.size == 0
  positions.size == by.of.size and every i, position in positions {
    0 <= position < heads.size and heads[position].0 == by.of[i]
  }
}

// Returns the heads' positions, with each percentage after the heads that it's a percentage of, or
// none if one depends on itself.
pub fn order(heads: [(Text, Head)], month: YearMonth) -> List<u32>? {
  claim if result is some(positions) {
    every wanted in 0..heads.size {
      any position in positions { Int(position) == wanted }
    }
  }

  edges = heads.map(((_, head)) => base_positions(heads, head.terms.at(month) else return []))
  Graph.of_lists(edges).reverse_toposort() catch _ { return none }
}

// Returns the first month in which a head is a percentage of itself, directly or through others.
pub fn first_circular_month(heads: [(Text, Head)]) -> YearMonth? {
  // A circle can only begin in a month when one of its percentages does.
  var starts = Set<YearMonth>()
  for (_, head) in heads {
    for entry in head.terms.entries {
      if entry.value.method is :percent(_) { starts.add(entry.from) }
    }
  }

  starts.keys().sorted().first_where(month => order(heads, month) is none)
}
