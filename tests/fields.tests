// The three calls that check an observation's fields together.

import repeat_visits {
  BadConfirmation, BadValue, CantConfirm, Confirmation, Field, Finding, Margin, Number, Observation,
  Reason, Rule, Trust, Value, check, check_field, check_with_confirmed, check_with_margins, day,
  readings_of,
}
import ./support/builders { june }
import ./support/checks { blamed, ranges, tied }

fn tree_fields() -> Map<Text, Rule> { Map.of_pairs([("species", :constant), ("height", :rising)]) }

fn tree(of_year: Int, species: Str, height: Number?, trust: Trust = 1) -> Observation {
  var values: Map<Text, Value> = Map.of_pairs([("species", :label(species))])
  if height is some(number) { values["height"] = :number(number) }
  Observation { at: june(of_year), values, trust }
}

fn rising_fields(margin: Margin = 0) -> Map<Text, Field> {
  Map.of(["diameter", "height"], name => (Text(name), Field { rule: :rising, margin }))
}

fn shrinking_tree() -> List<Observation> {
  visits: List<(Int, Number, Number)> = [(0, 20.3, 15.3), (1, 20.1, 15.1)]
  visits.map(((days, diameter, height)) => Observation {
    at: june(2020) + day * days,
    values: Map.of_pairs([("diameter", :number(diameter)), ("height", :number(height))]),
  })
}

test "each field is judged by itself" {
  findings = check(tree_fields(), [
    tree(2020, "oak", 10),
    tree(2021, "ash", 11),
    tree(2022, "oak", none),
    tree(2023, "oak", 1.2, trust: 0.5),
  ])

  expect findings.keys() == ["species", "height"]
  expect findings["species"].kept == [0, 2, 3] and blamed(findings["species"]) == [1]
  expect findings["height"].kept == [0, 1] and blamed(findings["height"]) == [3]
  expect findings["height"].missing == [2]
}

test "a duplicated observation counts twice" {
  visits = [tree(2020, "ash", none), tree(2021, "oak", none), tree(2021, "oak", none)]
  finding = check(tree_fields(), visits)["species"]
  expect blamed(finding) == [0] and finding.ties == []
}

test "a field that was never observed is missing throughout" {
  expect check(tree_fields(), [tree(2020, "oak", none)])["height"].missing == [0]
}

test "readings_of takes a misspelled field for one that was never observed" {
  expect check_field(:rising, readings_of([tree(2020, "oak", 10)], "hieght")).missing == [0]
}

test "with no observations, each field has an empty finding, and nothing can be confirmed" {
  fields = Map.of(tree_fields().entry_list(), entry => (entry.key, Field { rule: entry.value }))
  findings = each(
    check(tree_fields(), []),
    check_with_margins(fields, []),
    check_with_confirmed(fields, [], []),
  )

  empty = Finding { kept: [], suspects: [], missing: [], ties: [] }
  expect findings.keys() == ["species", "height"] and findings.values() == [empty, empty]

  confirmed = [Confirmation { position: 0, field: "height" }]
  expect check_with_confirmed(fields, [], confirmed) fails BadConfirmation { .. }
  _ = check_with_confirmed(fields, [], confirmed) catch BadConfirmation(problem) {
    expect "{problem}" == "for the field height, there's no reading 0 to confirm"
  }
}

test "each field has its own margin when they're checked together" {
  fields: Map<Text, Field> = Map.of_pairs([
    ("diameter", Field { rule: :rising, margin: 0.1 }),
    ("height", Field { rule: :rising }),
  ])

  findings = check_with_margins(fields, shrinking_tree())
  expect findings.keys() == ["diameter", "height"] and findings["diameter"].kept == [0, 1]
  expect blamed(findings["height"]) == [0] and tied(findings["height"]) == [true]
  expect ranges(findings["height"]) == ["at most 15.1"]
}

test "confirming one field of a visit leaves its other fields as they were" {
  confirmed = [Confirmation { position: 0, field: "diameter" }]
  findings = check_with_confirmed(rising_fields(), shrinking_tree(), confirmed)
  (diameter, height) = (findings["diameter"], findings["height"])
  expect blamed(diameter) == [1] and tied(diameter) == [false]
  expect ranges(diameter) == ["at least 20.3"]
  expect blamed(height) == [0] and tied(height) == [true] and ranges(height) == ["at most 15.1"]
}

test "fields that are checked together keep their margins, whether confirmed or not" {
  confirmed = [0, 1].map(position => Confirmation { position, field: "height" })
  findings = check_with_confirmed(rising_fields(0.1), shrinking_tree(), confirmed)
  expect findings["diameter"].kept == [0, 1] and findings["height"].kept == [0, 1]
}

test "confirming nothing, or a field that a visit left out, changes no field's finding" {
  var visits = shrinking_tree()
  visits.push(Observation { at: june(2021), values: Map.of_pairs([("height", :number(1))]) })
  confirmed: List<Confirmation> = each([], [Confirmation { position: 2, field: "diameter" }])
  fields = rising_fields(each(0, 0.1))
  expect check_with_confirmed(fields, visits, confirmed) == check_with_margins(fields, visits)
}

test "a misspelled field is refused, and so is a label for a number" {
  var visits = [tree(2020, "oak", 10), tree(2021, "oak", none)]
  (field, reason, message): (Text, Reason, Text) = each(
    ("hieght", :no_rule, "observation 1 has the field hieght, which has no rule"),
    ("height", :not_a_number, "observation 1 has a label for height, which needs a number"),
  )

  visits[1].values[field] = :label("tall")
  expect check(tree_fields(), visits) fails BadValue { position: 1, .. }
  _ = check(tree_fields(), visits) catch problem {
    expect problem.reason == reason and "{problem}" == message
  }
}

test "with margins too, a misspelled field is refused, and so is a label for a number" {
  fields: Map<Text, Field> = Map.of_pairs([
    ("species", Field { rule: :constant, margin: 1 }),
    ("height", Field { rule: :rising, margin: 1 }),
  ])

  var visits = [tree(2020, "oak", 10), tree(2021, "oak", none)]
  (field, reason): (Text, Reason) = each(("hieght", :no_rule), ("height", :not_a_number))
  visits[1].values[field] = :label("tall")
  expect check_with_margins(fields, visits) fails BadValue { position: 1, .. }
  _ = check_with_margins(fields, visits) catch problem {
    expect problem == BadValue { position: 1, field, reason }
  }
}

// The heights' labels come before and after the misspelling, so neither reason can take priority.
test "of several bad values, one in the first observation that has any is named" {
  var visits = [2024, 2023, 2022, 2021].map(of_year => tree(of_year, "oak", 10))
  visits[3].values["height"] = :label("tall")
  visits[2].values["hieght"] = :number(10)
  expect check(tree_fields(), visits) fails BadValue {
    position: 2,
    field: "hieght",
    reason: :no_rule,
  }

  visits[1].values["height"] = :label("short")
  expect check(tree_fields(), visits) fails BadValue {
    position: 1,
    field: "height",
    reason: :not_a_number,
  }

  visits[0].values["girth"] = :number(3)
  visits[0].values["height"] = :label("short")
  expect check(tree_fields(), visits) fails BadValue { position: 0, .. }
}

test "a confirmation that's misspelled, past the end or in a clash is refused, with its field" {
  (position, field, reason, message): (Size, Text, CantConfirm, Text) = each(
    (1, "hieght", :no_reading(1), "for the field hieght, there's no reading 1 to confirm"),
    (2, "height", :no_reading(2), "for the field height, there's no reading 2 to confirm"),
    (
      1,
      "height",
      :clash(0, 1),
      "for the field height, confirmed readings 0 and 1 can't both be true",
    ),
  )

  confirmed = [Confirmation { position: 0, field: "height" }, Confirmation { position, field }]
  expect check_with_confirmed(rising_fields(), shrinking_tree(), confirmed) fails BadConfirmation {
    ..,
  }

  _ = check_with_confirmed(
    rising_fields(),
    shrinking_tree(),
    confirmed,
  ) catch BadConfirmation(problem) {
    expect problem == BadConfirmation { field, reason } and "{problem}" == message
  }
}

test "a bad value is named first, then a misspelled confirmation, then the first field's" {
  var visits = shrinking_tree()
  var confirmed = ["height", "diameter"].map(field => Confirmation { position: 9, field })
  expect check_with_confirmed(rising_fields(), visits, confirmed) fails BadConfirmation {
    field: "diameter",
    ..,
  }

  confirmed.push(Confirmation { position: 0, field: "girth" })
  expect check_with_confirmed(rising_fields(), visits, confirmed) fails BadConfirmation {
    field: "girth",
    ..,
  }

  visits[1].values["height"] = :label("tall")
  expect check_with_confirmed(rising_fields(), visits, confirmed) fails BadValue {
    position: 1,
    field: "height",
    reason: :not_a_number,
  }
}
