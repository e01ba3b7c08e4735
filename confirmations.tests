import ./tests/support/builders { daily }
import ./tests/support/model { can_hold }
import ./tests/support/samples { PlainRule, Visits, at_each_scale }

test "a reading is ruled out if it's too high or too low for a confirmed one" {
  left = rule_out(:rising, daily([26, 25, 25, 24, 25, 30, 29]), [2, 5])
  expect left.map(reading => reading.value is none)
    == [true, false, false, true, false, false, true]
}

test "the first confirmation that clashes is named, with the first that it clashes with" {
  readings = daily([1, 9, 2, 3])
  expect rule_out(:rising, readings, [0, 1, 2, 3]) fails :clash(1, 2)
  expect rule_out(:rising, readings, [0, 3, 2, 1]) fails :clash(3, 1)
}

test "just the readings that can't be true with the confirmed ones are ruled out" (
  plain: PlainRule,
  visits: Visits,
  picks: [u8; 3],
) {
  (rule, readings) = at_each_scale(plain, visits)
  present =
    List.filled_by(readings.size, at => Size(at)).filter(at => readings[at].value is not none)
  if present.is_empty() { return }
  confirmed = picks[..each(0..=3)].map(pick => present[Int(pick) % present.size])
  sure = confirmed.map(at => readings[at])
  left = rule_out(rule, readings, confirmed) catch problem {
    :clash(first, second) = problem else panic("they're all in the list")
    expect confirmed.has(first) and confirmed.has(second)
    expect not can_hold(rule, [readings[first], readings[second]])
    return
  }

  expect can_hold(rule, sure)
  for at, reading in readings {
    is_left = reading.value is none or can_hold(rule, sure + [reading])
    expect left[at] == if is_left { reading } else { Reading { ..reading, value: none } }
  }
}

test "a refusal says what's wrong" {
  expect "{CantConfirm.no_reading(7)}" == "there's no reading 7 to confirm"
  expect "{CantConfirm.clash(1, 2)}" == "confirmed readings 1 and 2 can't both be true"
}
