// Who pays a head in a month, and by what. These are the terms that claims use. They read the
// timelines themselves, and share no other code with what they judge.
import time { YearMonth }
import ./bill { Exemption }
import ./charge
import ./field { Value }
import ./head { Terms }
import ./society { Society }

// Returns none if the head hasn't begun, or is stopped.
pub spec fn terms(society: Society, month: YearMonth, position: Int) -> Terms? {
  found = try (try society.heads.get(position)).1.terms.at(month)
  if found.method is :stopped { none } else { found }
}

pub spec fn is_billed(society: Society, month: YearMonth, row: Int) -> Bool {
  society.apartments.get(row) is some((_, it)) and it.billed.at(month) == some(true)
}

// The apartment's own value for that month, or else the field's default.
pub spec fn value(society: Society, month: YearMonth, row: Int, field: Str) -> Value? {
  apartment = (try society.apartments.get(row)).1
  if apartment.details.get(field) is some(history) and history.at(month) is some(own) { return own }
  (try society.fields.get(field)).default
}

pub spec fn is_named(society: Society, row: Int, ids: Set<Text>) -> Bool {
  society.apartments.get(row) is some((id, _)) and ids.has(id)
}

pub spec fn is_exempt(society: Society, month: YearMonth, row: Int, given: Terms) -> Bool {
  is_named(society, row, given.exempt_apartments)
    or (any flag in given.only_if { value(society, month, row, flag) is some(:flag(false)) })
    or (any flag in given.exempt_if { value(society, month, row, flag) is some(:flag(true)) })
}

// Whether `hundredths` is how much the apartment has of a field. Without a field it has 1.
pub spec fn has_units(
  society: Society,
  month: YearMonth,
  row: Int,
  field: Text?,
  hundredths: Int,
) -> Bool {
  name = field else return hundredths == 100
  match value(society, month, row, name) {
    some(:number(quantity)) => hundredths == quantity.units
    some(:flag(is_set)) => hundredths == if is_set { 100 } else { 0 }
    none => false
  }
}

// Whether the reason that a line gives for an exemption is true, and is one of the head's.
pub spec fn is_reason(
  society: Society,
  month: YearMonth,
  row: Int,
  given: Terms,
  reason: Exemption,
) -> Bool {
  flag = reason.flag else return is_named(society, row, given.exempt_apartments)
  is_set = reason.value else return false
  value(society, month, row, flag) == some(:flag(is_set))
    and if is_set { given.exempt_if.has(flag) } else { given.only_if.has(flag) }
}

// Whether `paise` is what this apartment may be charged under these terms, leaving aside how much a
// share or a percentage comes to.
pub spec fn allows(society: Society, month: YearMonth, row: Int, given: Terms, paise: Int) -> Bool {
  if not pays(society, month, row, given) { return paise == 0 }
  0 <= paise
    and (if given.cap is some(cap) { paise <= cap.units })
    and if given.method is :rate(by) {
      any units: Int {
        has_units(society, month, row, by.per, units)
          and charge.is_priced(paise, units * by.rate.units, 10_000, given.cap)
      }
    }
}

pub spec fn pays(society: Society, month: YearMonth, row: Int, given: Terms) -> Bool {
  is_billed(society, month, row) and not is_exempt(society, month, row, given)
}
