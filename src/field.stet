// The facts that the society records about each apartment, such as its floor area.
import json { Json }

// The name of a field or a charge head, such as floor_area.
pub type Name = Text where is_name(it), "must be 1 to 32 lower-case letters, digits or underscores"

fn is_name(text: Str) -> Bool {
  1 <= text.size <= 32 and text.bytes.all(c => c is 'a'..='z' | '0'..='9' | '_')
}

pub type Hundredths = Decimal(2)
pub type Quantity = Hundredths where 0 <= it <= 1_000_000

pub type Kind = number | flag

pub type Value = number(Quantity) | flag(Bool)
pub Value is Json { tag = :untagged }

pub fn Value.kind(self) -> Kind {
  match self {
    :number(_) => :number
    :flag(_) => :flag
  }
}

// `default` stands in for an apartment that has no value of its own.
pub data Field { kind: Kind, default: Value? = none }
