// Checks a bill's text as a resident with a calculator would. It calls none of the program's code.

type Figure = Decimal(4)

const rupee = 10_000
const paisa = 100

// The numbers in a line, in ten-thousandths.
fn figures(line: Str) -> List<Int> {
  line.words().filter_map(word => {
    digits = word.replace("₹", "").replace(",", "").trim_chars(ascii_set(".%"))
    (try Figure.read(digits)).units
  })
}

fn rounded(exact: Int, scale: Int, step: Int) -> Int {
  (exact + scale * step / 2) / (scale * step) * step
}

fn check_share(amount: Int, working: Str, step: Int) {
  match figures(working) {
    [total] => expect total == 0 and amount == 0
    [total, divided, weight, whole, cap] if working.contains("is over the cap") =>
      expect divided < total and divided * weight > cap * whole and amount <= cap < amount + step
    [total, cap, divided, weight, whole] => {
      expect working.contains("have paid") and divided < total and (total - divided) % cap == 0
      expect amount <= cap and (amount * whole - divided * weight).abs() < step * whole
    }
    [total, divided, weight, whole] =>
      expect divided == total and (amount * whole - divided * weight).abs() < step * whole
    else => panic("that isn't a share's working")
  }
}

fn check_working(amount: Int, working: Str) {
  step = if working.contains("in whole rupees") { rupee } else { paisa }
  expect (amount % step != 0) == working.contains("It has paise so that the shares add up")
  if working.contains("is shared") { return check_share(amount, working, step) }
  if working.contains("was overdue") {
    [overdue, percent] = figures(working) else panic("interest has two figures")
    expect amount == rounded(overdue * percent, 1_200 * rupee, step)
    return
  }

  (sum, answer) = working.cut_text(" is ")
  given = figures(sum)
  if given.is_empty() {
    expect amount == 0 and (working.contains("xempt") or working.contains("didn't apply"))
    return
  }

  full = if sum.contains("% of") {
    rounded(given[0] * given[1..].sum(), 100 * rupee, step)
  } else {
    rounded(given[0] * (if sum.ends_with("an apartment") { rupee } else { given[1] }), rupee, step)
  }

  match figures(answer else "") {
    [shown] => expect shown == full and amount == full
    [shown, cap] => expect shown == full and cap < full and amount == cap - cap % step
    else => panic("that isn't a rate's or a percentage's answer")
  }
}

pub fn check_statement(text: Str) {
  var total = 0, amount = 0
  for line in text.lines() {
    if line.starts_with("    Should have been") {
      [due, charged] = figures(line) else panic("an adjustment has two figures")
      expect amount == due - charged
      amount = due
    } else if line.starts_with("    ") {
      check_working(amount, line)
    } else if line.starts_with("  Total") or line.starts_with("  Payable") {
      expect figures(line) == [total]
    } else if line.starts_with("  Receipt") or line.starts_with("  Reversal") {
      total -= figures(line).last() else panic("a payment ends with its amount")
    } else if line.starts_with("  ") {
      amount = figures(line).last() else panic("an entry ends with its amount")
      total += amount
    }
  }
}
