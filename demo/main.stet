// Checks a small forest survey, and prints what a forester should look at again.

import csv
import repeat_visits { Finding, Limits, Number, Observation, Rule, Trust, Value }
import time

const survey: Str = embed "trees.csv"

// An empty cell is a measurement that wasn't taken.
data Row {
  tree: Text,
  date: time.Date,
  trust: Trust,
  species: Text?,
  diameter: Number?,
  height: Number?,
  age: Number?,
}

Row is csv.Csv

const fields: Map<Text, Rule> = Map.of_pairs([
  ("species", :constant),
  ("diameter", :rising),
  ("height", :limited(Limits { least: -0.5, most: 1, per: repeat_visits.year })),
  ("age", repeat_visits.age_in_years),
])

fn Row.observation(self) -> Observation {
  var values = Map<Text, Value>()
  if @species is some(species) { values["species"] = :label(species) }
  if @diameter is some(diameter) { values["diameter"] = :number(diameter) }
  if @height is some(height) { values["height"] = :number(height) }
  if @age is some(age) { values["age"] = :number(age) }
  Observation { at: @date.start_of_day(), values, trust: @trust }
}

fn print_finding(field: Str, finding: Finding, rows: [Row]) {
  for suspect in finding.suspects {
    date = rows[suspect.position].date
    Console.print("  {field} on {date} is {suspect.value}, expected {suspect.expected}")
  }

  for tie in finding.ties {
    kept = tie.kept.map(at => "{rows[at].date}").join(", ")
    suspects = tie.suspects.map(at => "{rows[at].date}").join(", ")
    Console.print("  {field} is a tie: blaming {kept} instead of {suspects} is just as good")
  }
}

fn main() {
  for tree, rows in csv.decode<Row>(survey, ',').group_by(row => row.tree) {
    Console.print(tree)
    findings = repeat_visits.check(fields, rows.map(row => row.observation()))
    for field, finding in findings { print_finding(field, finding, rows) }
    if findings.all((_, finding) => finding.suspects.is_empty()) { Console.print("  consistent") }
  }
}
