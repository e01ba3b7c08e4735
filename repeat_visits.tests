import time
import ./model { PlainRule, Visits, best_sets, readings_of }

fn june(year: Int) -> Moment {
  (time.Date.of(year, 6, 1) else panic("that's a date")).start_of_day()
}

// One reading a year from 2020, all equally trusted.
fn yearly(numbers: [Number?]) -> List<Reading> {
  List.filled_by(numbers.size, at => Reading {
    at: june(2020 + at),
    value: numbers[at].map(number => :number(number)),
  })
}

fn yearly_labels(labels: [Str]) -> List<Reading> {
  List.filled_by(labels.size, at => Reading { at: june(2020 + at), value: :label(labels[at]) })
}

fn Finding.blamed(self) -> List<Size> { @suspects.map(suspect => suspect.position) }

test "a spike is blamed, and not the readings after it" {
  finding = check_field(:rising, yearly([10, 11, 120, 13, 14]))
  expect finding.kept == [0, 1, 3, 4] and finding.blamed() == [2]
  expect finding.suspects[0].value == :number(120)
}

test "one trusted reading outweighs two doubtful ones" {
  var readings = yearly_labels(["ash", "oak", "ash"])
  expect check_field(:constant, readings).blamed() == [1]
  readings[1].trust = 2.5
  expect check_field(:constant, readings).blamed() == [0, 2]
}

test "a gap gives a limited field longer to change, and doesn't hide a fall" {
  rule = Rule.limited(Limits { least: 0, most: 1, per: 24h * 365 })
  finding = check_field(rule, yearly([10, none, none, 13]))
  expect finding.kept == [0, 3] and finding.missing == [1, 2] and finding.blamed() == []
  expect check_field(rule, yearly([10, 11, none, 9])).blamed() == [3]
}

test "no readings, or only missing ones, leave nothing to blame" {
  rule: Rule = each(:constant, :rising)
  expect check_field(rule, []).kept == []
  finding = check_field(rule, yearly([none, none]))
  expect finding.kept == [] and finding.blamed() == [] and finding.missing == [0, 1]
}

test "a label is refused where the rule needs a number" {
  var readings = yearly([1, 2, 3])
  readings[1].value = :label("2")
  expect check_field(:rising, readings) fails NotANumber { position: 1 }
  expect "{NotANumber { position: 1 }}" == "reading 1 is a label, but its rule needs a number"
}

test "what's kept is one of the best of all subsets" (rule: PlainRule, visits: Visits) {
  finding = check_field(rule.real(), readings_of(visits))
  expect best_sets(rule, visits).has(finding.kept)
  expect (finding.kept + finding.blamed() + finding.missing).sorted()
    == List.filled_by(visits.size, at => at)
}
