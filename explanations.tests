import ./rules { Number }

test "the contenders are the tied suspects from the lowest up, whichever search finds them" {
  rule: Rule = each(:constant, :rising)
  numbers: List<Number> = [9, 5, 1, 0]
  var readings = List.filled_by(numbers.size, at => Reading {
    at: Moment.epoch() + 24h * at,
    value: :number(numbers[at]),
  })

  readings[0].margin = each(none, 0.1)
  readings[3].trust = 0.5
  explanations = Explanations.new(rule, readings)
  expect explanations.best() == [2] and explanations.contenders() == [1, 0]
}
