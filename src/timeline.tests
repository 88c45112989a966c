type Month = Int where 1 <= it <= 6
type Step = set(Month, u8) | withdraw(Month)

fn month(number: Month) -> YearMonth { YearMonth { year: 2026, month: number } }

test "a timeline gives the latest entry that has begun, in whatever order they were made" (
  steps: List<Step>,
) {
  var timeline = Timeline<u8>(), model: [u8?; 7] = [none; 7]
  for step in steps {
    match step {
      :set(from, value) => {
        timeline.set(month(from), value)
        model[from] = value
      }
      :withdraw(from) => expect timeline.withdraw(month(from)) == (model[from].take() is not none)
    }

    var in_force: u8? = none
    for number in 1..=6 {
      in_force = model[number] else in_force
      expect timeline.at(month(number)) == in_force
    }
  }
}
