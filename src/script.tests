import ./lines { ScriptError }
import ./samples { Few }

// The lists that two regions end with, after these instructions.
fn final_lists(instructions: [Str]) -> List<Text> {
  output = play("regions a b\ntop 2\n{instructions.join("\n")}", seed: 1)
  rows = output.lines().filter(line => line.starts_with("1 ") or line.starts_with("2 "))
  rows.map(row => row.words().list().join(" "))
}

test "a tie goes to the earlier line" {
  expect final_lists(["score b zed 5", "score a ann 5", "settle"])
    == ["1 zed 5 zed 5 zed 5", "2 ann 5 ann 5 ann 5"]
}

test "of a player's equal scores, the region's own is disqualified, or else the oldest" {
  (home, first, second) = each(("a", "bob", "ann"), ("b", "ann", "bob"))
  played = ["score a ann 5", "score a bob 5", "score {home} ann 5", "disqualify b ann 5", "settle"]
  expect final_lists(played) == ["1" + " {first} 5".repeat(3), "2" + " {second} 5".repeat(3)]
}

test "a list may have as many places as an Int can count" {
  top = each(92372036854775807, Int.max_value())
  expect play("regions a\ntop {top}\nscore a x 9\nscore a y 5\ndisqualify a x 9", seed: 1)
    .contains("1  y 5  y 5\nSettled")
}

test "a player can be removed before playing" {
  expect final_lists(["remove b ann", "score a ann 5", "score a bob -1  # A comment", "settle"])
    == ["1 bob -1 bob -1 bob -1"]
}

test "a # inside a name isn't a comment" {
  expect final_lists(["score a ann 5", "remove a ann#42", "settle"]) == ["1 ann 5 ann 5 ann 5"]
}

test "nothing crosses a cut link until it's mended" {
  apart = ["score a ann 5", "cut a b", "exchange"]
  expect final_lists(apart) == ["1 ann 5 - ann 5"]
  expect final_lists([apart.join("\n"), "mend b a", "exchange"]) == ["1 ann 5 ann 5 ann 5"]
}

test "a fault can be turned on" {
  expect final_lists([each("loss 99", "delay 99"), "score a ann 5", "exchange"])
    == ["1 ann 5 - ann 5"]
  expect play("regions a b\ntop 1\nrepeat 99\nscore a ann 5\nexchange\nexchange", seed: 1)
    .contains("Messages: 3 sent")
}

test "a message that has arrived isn't lost, whatever becomes of its repeat" {
  fault = each("cut a b", "stop a\nstop b", "loss 99")
  expect play("regions a b\ntop 1\nrepeat 99\nscore a ann 5\nexchange\n{fault}\nexchange", seed: 1)
    .contains("Messages: 2 sent, 0 lost.")
}

test "a wrong heading is reported with its line" {
  (script, line_number, message) = each(
    ("", 1, "expected `regions` and from 1 to 1,000 names"),
    ("\nregions\ntop 1", 2, "expected `regions` and from 1 to 1,000 names"),
    ("regions a a", 1, "there are two regions named a"),
    ("regions a\n", 2, "expected `top` and a number of places, from 1 up"),
    ("regions a\ntop 0", 2, "expected `top` and a number of places, from 1 up"),
  )

  expect play(script, seed: 1) fails error and error == ScriptError { line_number, message }
}

test "a wrong instruction is reported with its line" {
  (instruction, message) = each(
    ("score c ann 1", "there's no region named c"),
    ("score b ann 1", "b is stopped"),
    ("remove b ann", "b is stopped"),
    ("score a ann 1.5", "expected a 64-bit whole number, but found 1.5"),
    ("disqualify a ann 1", "ann has no score of 1 left to disqualify"),
    ("loss 100", "expected a percentage from 0 to 99, but found 100"),
    ("score a ann", "can't understand `score a ann`"),
  )

  expect play("regions a b\ntop 1\nstop b\n{instruction}", seed: 1) fails error
    and error == ScriptError { line_number: 4, message }
}

// There are few values, so that ties, repeats and removals that hit are all common.
type Place = a | b | c
type Name = ann | bob | cy | dee

type Step =
  | score(Place, Name, Few)
  | disqualify(Place, pick: u8)
  | remove(Place, Name)
  | stop(Place)
  | restart(Place)
  | cut(Place, Place)
  | mend(Place, Place)
  | exchange
  | settle

// A scenario's text, and what README.md says that it means. It shares no code with the program.
data Model {
  lines: List<Text>,
  scores: List<(Place, Name, Int)> = [],  // Those that aren't disqualified, oldest first.
  removed: Set<Name> = Set(),
  stopped: Set<Place> = Set(),
}

fn Model.take_step(edit self, step: Step) {
  if step is :score(place, _, _) | :disqualify(place, _) | :remove(place, _) | :stop(place)
      and @stopped.has(place) {
    return
  }

  match step {
    :score(place, name, points) => {
      @lines.push("score {place.name} {name.name} {points}")
      @scores.push((place, name, points))
    }
    :disqualify(place, pick) => if not @scores.is_empty() {
      (_, name, points) = @scores[pick % @scores.size]
      @lines.push("disqualify {place.name} {name.name} {points}")
      anywhere = @scores.find_where(score => (score.1, score.2) == (name, points))
      @scores.remove(@scores.find((place, name, points)) else anywhere else panic("it was picked"))
    }
    :remove(place, name) => {
      @lines.push("remove {place.name} {name.name}")
      @removed.add(name)
    }
    :stop(place) => {
      @lines.push("stop {place.name}")
      @stopped.add(place)
    }
    :restart(place) => {
      @lines.push("restart {place.name}")
      @stopped.swap_remove(place)
    }
    :cut(one, other) => @lines.push("cut {one.name} {other.name}")
    :mend(one, other) => @lines.push("mend {one.name} {other.name}")
    :exchange => @lines.push("exchange")
    :settle => @lines.push("settle")
  }
}

// The rows of a report in which the three regions and "all valid scores" agree.
fn Model.rows(self, size: Int) -> List<Text> {
  var rows = List<Text>(), passed = copy @removed
  for (_, name, points) in @scores.sorted_by(((_, _, points)) => -points) {
    if rows.size < size and passed.add(name) {
      rows.push("{rows.size + 1}" + " {name.name} {points}".repeat(4))
    }
  }

  rows
}

test "once everything is mended, a scenario prints the lists that a plain model gives" (
  steps: List<Step>,
  size: Few,
  faults: (Few, Few, Few),
  seed: Int,
) {
  var model = Model {
    lines: [
      "regions a b c",
      "top {size + 1}",
      "loss {30 * faults.0}",
      "delay {30 * faults.1}",
      "repeat {30 * faults.2}",
    ],
  }

  for step in steps { model.take_step(step) }
  for place in model.stopped.keys() { model.take_step(:restart(place)) }
  output = play(model.lines.join("\n") + "\nmend a b\nmend b c\nmend c a\nsettle", seed)
  printed = output.lines().map(line => line.words().list().join(" "))
  rows = model.rows(size + 1)
  expect printed[..2 + rows.size] == ["At the end:", "# a b c all valid scores"] + rows
  expect printed[2 + rows.size].starts_with("Settled after")
  expect output.contains("Scores: {model.lines.count(line => line.starts_with("score "))} recorded")
}

test "at every show, all valid scores is the list that the plain model gives so far" (
  turns: List<List<Step>>,
  size: Few,
) {
  var model = Model { lines: ["regions a b c", "top {size + 1}"] }, expected = List<List<Text>>()
  for steps in turns {
    for step in steps { model.take_step(step) }
    model.lines.push("show")
    expected.push(model.rows(size + 1).map(last_column))
  }

  tables = play(model.lines.join("\n"), seed: 1, brief: true).split_text("\n\n").list()
  for turn, list in expected {
    lines = tables[turn].lines()
    expect lines[2..lines.size - 1].filter(row => not row.ends_with("-")).map(last_column) == list
  }
}

fn last_column(row: Str) -> Text { row.words().list().last_items(2).join(" ") }

// Every score ties, and each has another player's score after it, so the list shows which of ann's
// is her oldest.
test "whichever regions record and disqualify equal scores, the right ones go" (
  homes: List<Place>,
  judges: List<Place>,
) {
  var lines: List<Text> = ["regions a b c", "top {homes.size + 1}"], left = List<(Place, Int)>()
  for game, home in homes {
    lines.push("score {home.name} ann 5\nscore a p{game} 5")
    left.push((home, game))
  }

  for judge in judges.first_items(max(homes.size - 1, 0)) {
    lines.push("disqualify {judge.name} ann 5")
    left.remove(left.find_where(((home, _)) => home == judge) else 0)
  }

  (_, oldest) = left.first() else return
  rows = play(lines.join("\n") + "\nsettle", seed: 1).lines()[2..]
  expect rows[oldest].words().list()[1..].join(" ") == List.filled(4, "ann 5").join(" ")
}
