// A short text that a bill or an account shows: a head's label, a payment's reference or the reason
// for a reversal.
pub type Label = Text where is_label(it), "must be one line of 1 to 80 characters"

fn is_label(text: Str) -> Bool {
  not text.is_blank()
    and text.char_count() <= 80
    and not text.chars.any(c => c.is_unsafe_to_print())
}
