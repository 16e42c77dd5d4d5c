// Plays a written scenario, which has one instruction on each line. README.md lists them.
// lines.stet reads the lines, and candidates.stet chooses the score that a `disqualify` takes.
import ./candidates { Candidates, is_candidate, is_first_to_go }
import ./lines { Line, Mistake, Script, read_percent, read_points, read_script }
import ./report
import ./scores { Fact, Player, Score }
import ./simulation { Simulation }
import ./tracker { Tracker }

type Stage {
  simulation: Simulation,
  tracker: Tracker = Tracker.new(),
  regions: Set<Text>,  // A name's position is its id, here and for players.
  players: Set<Text> = Set(),
  candidates: Candidates,
  brief: Bool,
  shown: List<Text> = [],
}
  claim every score: Score { @candidates.has(score) == is_candidate(score, @history()) }
  claim @candidates.region_count == @simulation.cluster.regions.size
  claim every score: Score {
    if @history().has(:removal(:disqualify(score))) { @history().has(:score(score)) }
  }
  claim @tracker.facts.is_prefix_of(@history())
  // A name keeps its id.
  claim every method {
    identical(@regions, old @regions) and (old @players.keys()).is_prefix_of(@players.keys())
  }

// Returns what the scenario shows, followed by the final lists and, unless it's brief, the traffic.
pub fn play(text: Str, seed: Int, relays: Bool = false, brief: Bool = false) -> Text {
  var stage = perform_all(read_script(text), seed, relays, brief)
  stage.show("At the end")
  stage.shown.join("\n") + report.ending(stage.simulation, brief)
}

fn perform_all(script: Script, seed: Int, relays: Bool, brief: Bool) -> Stage {
  claim if succeeds { result.has_played(script.instructions) }

  Script { regions, top_size, instructions } = script
  simulation = Simulation(regions.size, top_size, seed, relays)
  var stage = Stage { simulation, candidates: Candidates(regions.size), regions, brief }
  for at, line in instructions {
    invariant stage.has_played(instructions[..at])

    stage.perform(line) catch Mistake(mistake) { fail line.error(mistake.message) }
  }

  stage
}

fn Stage.perform(edit self, line: Line) {
  claim if succeeds and gives_a_fact(line) {
    @history().last() is some(fact)
      and @history() == (old self).history() + [fact]
      and @means(line, fact, (old self).history())
  }

  claim if not gives_a_fact(line) { @history() == (old self).history() }

  match line.words {
    ["score", region, player, points] =>
      @record(@running_region(region), @player(player), read_points(points), time: line.number)
    ["disqualify", region, player, points] =>
      @disqualify(@running_region(region), player, read_points(points))
    ["remove", region, player] =>
      @simulation.remove(@running_region(region), :remove_player(@player(player)))
    ["stop", region] => @simulation.stop(@running_region(region))
    ["restart", region] => @simulation.restart(@region(region))
    ["cut", a, b] => @simulation.cut(@region(a), @region(b))
    ["mend", a, b] => @simulation.mend(@region(a), @region(b))
    ["loss", percent] => @simulation.faults.loss = read_percent(percent)
    ["delay", percent] => @simulation.faults.delay = read_percent(percent)
    ["repeat", percent] => @simulation.faults.repeat = read_percent(percent)
    ["exchange"] => @simulation.run_round()
    ["settle"] => @simulation.settle()
    ["show"] => @show("At line {line.number}")
    else => fail Mistake { message: "can't understand `{line.words.join(" ")}`" }
  }
}

fn Stage.record(edit self, region: Size, player: Player, points: Int, time: Int) {
  score = @simulation.record(region, player, points, time)
  @candidates.add(score)
}

fn Stage.disqualify(edit self, region: Size, name: Str, points: Int) {
  claim if succeeds {
    @history().last() is some(:removal(:disqualify(score)))
      and @history() == (old self).history() + [Fact.removal(:disqualify(score))]
      and @is_named(score.player, name)
      and score.points == points
      and is_first_to_go(score, region, (old self).history())
  }

  player = @player(name)
  score = @candidates.choose(region, player, points)
    else fail Mistake { message: "{name} has no score of {points} left to disqualify" }
  @candidates.remove(score)
  @simulation.remove(region, :disqualify(score))
}

fn Stage.show(edit self, title: Str) {
  expected = @tracker.top_list(@simulation.cluster.history, @simulation.cluster.top_size)
  boards = report.leaderboards(
    @simulation,
    expected,
    @regions.keys(),
    @brief,
    player => @players.key_at(Int(player)),
  )
  @shown.push("{title}:\n{boards}")
}

fn Stage.player(edit self, name: Str) -> Player {
  claim @is_named(result, name)

  @players.add(name)
  Player(@players.position(name) else panic("the name was just added"))
}

fn Stage.region(self, name: Str) -> Size {
  @regions.position(name) else fail Mistake { message: "there's no region named {name}" }
}

fn Stage.running_region(self, name: Str) -> Size {
  region = @region(name)
  if not @simulation.is_running(region) { fail Mistake { message: "{name} is stopped" } }
  region
}

// The rest of this file defines the terms that the claims use.

spec fn Stage.history(self) -> [Fact] { @simulation.cluster.history }

// The history has one fact for each line that gives one, in the same order, and no others.
spec fn Stage.has_played(self, instructions: [Line]) -> Bool {
  given = instructions.filter(line => gives_a_fact(line))
  given.size == @history().size
    and every i, line in given { @means(line, @history()[i], @history()[..i]) }
}

spec fn gives_a_fact(line: Line) -> Bool { line.words is ["score" | "disqualify" | "remove", ..] }

// True if the fact is the one that the line describes, coming after these earlier ones.
spec fn Stage.means(self, line: Line, fact: Fact, earlier: [Fact]) -> Bool {
  match (line.words, fact) {
    (["score", region, player, points], :score(score)) => @is_named(score.player, player)
      and parsed_int(points) == score.points
      and @regions.keys().get(score.region) == region
      and score.time == line.number
    (["disqualify", region, player, points], :removal(:disqualify(score))) => {
      id = @regions.position(region) else return false
      @is_named(score.player, player)
        and parsed_int(points) == score.points
        and is_first_to_go(score, id, earlier)
    }
    (["remove", _, player], :removal(:remove_player(removed))) => @is_named(removed, player)
    else => false
  }
}

spec fn Stage.is_named(self, player: Player, name: Str) -> Bool {
  @players.keys().get(Int(player)) == name
}
