// Input for one field that's refused, or that can't be made at all.

import repeat_visits {
  Limits, Margin, NotANumber, Period, Rule, Slack, Trust, age_in_years, check_field, day,
}
import ./support/builders { yearly }

test "a label is refused where the rule needs a number" {
  var readings = yearly([1, 2, 3])
  readings[1].value = :label("2")
  expect check_field(:rising, readings) fails NotANumber { position: 1 }
  expect "{NotANumber { position: 1 }}" == "reading 1 is a label, but its rule needs a number"
}

test "of several labels, the first in the list is named, and not the earliest" {
  rule: Rule = each(:rising, age_in_years, :limited(Limits { per: day }))
  var readings = yearly([none, 2, 3, 4, 5]).reversed()
  for at in [1, 3] { readings[at].value = :label("tall") }
  expect check_field(rule, readings) fails NotANumber { position: 1 }
}

test "a trust, a slack or a period that's out of range can't be made" {
  expect Trust.of(0) is none and Trust.of(-1) is none and Trust.of(0.000001) is not none
  expect Slack.of(-0.000001) is none and Slack.of(0) is not none
  expect Period.of(0s) is none and Period.of(1us) is not none
}

test "a negative margin can't be made" {
  expect Margin.of(-0.000001) is none and Margin.of(0) is not none
}
