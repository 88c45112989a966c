// Everything that bills are worked out from, as it's known now.
import time { YearMonth }
import ./apartment { Apartment }
import ./field { Field, Value }
import ./head { Head }

// The heads and the apartments are in the order of their names.
pub data Society {
  fields: Map<Text, Field>,
  heads: List<(Text, Head)>,
  apartments: List<(Text, Apartment)>,
}

pub spec fn Society.has_no_repeats(self) -> Bool {
  @heads.all_distinct(it => it.0) and @apartments.all_distinct(it => it.0)
}

pub spec fn Society.has_head(self, name: Str) -> Bool {
  any (it, _) in @heads { it == name }
}

// Returns none if the apartment has no value for that month, and the field has no default.
pub fn Society.detail(self, apartment: Apartment, field: Str, month: YearMonth) -> Value? {
  apartment.detail(field, month)
    else (@fields.get(field) else panic("fields are never removed")).default
}

// Why a month's bills can't be worked out.
pub data Unbillable { month: YearMonth, head: Text, reason: Reason }

pub type Reason =
  | missing_detail(apartment: Text, field: Text)
  | nobody_pays
  | cap_too_low
  | too_large

pub fn Unbillable.message(self) -> Text {
  why = match @reason {
    :missing_detail(apartment, field) => "{apartment} has no {field}"
    :nobody_pays => "no apartment has a share of it"
    :cap_too_low => "its total isn't reached even if every payer pays the cap"
    :too_large => "a line would be over ₹100 crore"
  }

  "The head {@head} can't be charged for {@month}, because {why}."
}

pub fn Reason.code(self) -> Literal {
  match self {
    :missing_detail(_, _) => "missing_detail"
    :nobody_pays => "nobody_pays"
    :cap_too_low => "cap_too_low"
    :too_large => "too_large"
  }
}
