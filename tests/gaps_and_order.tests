// Missing readings, and the order of the list, change nothing.

import random
import repeat_visits { Reading, Suspect, Tie, check_field, check_field_with_confirmed }
import ./support/checks { blamed, expect_unshuffled }
import ./support/samples { PlainRule, Visit, Visits, at_each_scale }

test "a missing reading changes nothing, whenever it's dated and however it's trusted" (
  plain: PlainRule,
  visits: Visits,
  gaps: List<(u8, Visit)>,
) {
  (rule, drawn) = at_each_scale(plain, visits + gaps.map(((_, gap)) => gap))
  readings = drawn[..visits.size]
  var padded = copy readings, moved_to = List.filled_by(visits.size, at => at)
  for index, (choice, _) in gaps {
    place = Int(choice) % (padded.size + 1)
    padded.insert(place, Reading { ..drawn[visits.size + index], value: none })
    for edit at in moved_to {
      if at >= place { at += 1 }
    }
  }

  before = check_field(rule, readings)
  after = check_field(rule, padded)
  expect after.kept == before.kept.map(at => moved_to[at])
  expect after.suspects
    == before.suspects.map(suspect => Suspect { ..suspect, position: moved_to[suspect.position] })
  expect after.ties == before.ties.map(tie => Tie {
    kept: tie.kept.map(at => moved_to[at]),
    suspects: tie.suspects.map(at => moved_to[at]),
  })
}

test "the order of the readings doesn't decide who's blamed, or which ties are reported" (
  plain: PlainRule,
  visits: Visits,
  seed: u64,
) {
  (rule, readings) = at_each_scale(plain, visits)
  var order = List.filled_by(visits.size, at => Size(at)), rng = random.new(seed)
  rng.shuffle(edit order)
  before = check_field(rule, readings)
  after = check_field(rule, order.map(at => readings[at]))
  expect_unshuffled(before, after, order)
}

test "with readings confirmed, gaps, order and repeats don't change the finding" (
  plain: PlainRule,
  visits: Visits,
  seed: u64,
) {
  (rule, readings) = at_each_scale(plain, visits)
  positions = List.filled_by(visits.size, at => Size(at))
  var order = positions.filter(at => readings[at].value is not none), rng = random.new(seed)
  rng.shuffle(edit order)
  shuffled = order.map(at => readings[at])

  // These can be true together, and one of them would have been blamed if any was.
  first = blamed(check_field(rule, shuffled)).first_items(1)
  confirmed = first + check_field_with_confirmed(rule, shuffled, first).kept.first_items(1)
  after = check_field_with_confirmed(rule, shuffled, confirmed)
  gaps = positions.filter(at => readings[at].value is none)
  moved = confirmed.map(at => order[at])
  before = check_field_with_confirmed(rule, readings, gaps + moved.reversed() + moved)
  expect_unshuffled(before, after, order)
}
