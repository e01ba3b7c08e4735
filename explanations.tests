import ./tests/support/builders { daily }

test "the contenders are the tied suspects from the lowest up, whichever search finds them" {
  rule: Rule = each(:constant, :rising)
  var readings = daily([9, 5, 1, 0])
  readings[0].margin = each(none, 0.1)
  readings[3].trust = 0.5
  explanations = Explanations.new(rule, readings)
  expect explanations.best() == [2] and explanations.contenders() == [1, 0]
}
