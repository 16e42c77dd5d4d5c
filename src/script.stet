// Plays a written scenario, which has one instruction on each line. README.md lists them.
import ./candidates { Candidates, is_candidate, is_first_to_go }
import ./referee { Referee }
import ./report
import ./scores { Fact, Player, Score, TopSize }
import ./simulation { Percent, RegionCount, Simulation }

pub data ScriptError { line_number: Int, message: Text }

data Mistake { message: Text }
data Line { number: Int, words: List<Str> }

type Stage {
  simulation: Simulation,
  referee: Referee = Referee.new(),
  regions: Set<Text>,  // A name's position is its id, here and for players.
  players: Set<Text> = Set(),
  candidates: Candidates,
  brief: Bool,
  shown: List<Text> = [],
}
  claim every score: Score { @candidates.has(score) == is_candidate(score, @history()) }
  claim @candidates.region_count == @simulation.cluster.regions.size
  claim every score: Score {
    if @history().has(:removal(:disqualify(score))) { @history().has(:score(score)) }
  }
  claim @referee.facts.is_prefix_of(@history())
  // A name keeps its id.
  claim every method {
    identical(@regions, old @regions) and (old @players.keys()).is_prefix_of(@players.keys())
  }

spec fn Stage.history(self) -> [Fact] { @simulation.cluster.history }

spec fn Line.gives_a_fact(self) -> Bool { @words is ["score" | "disqualify" | "remove", ..] }

// True if the fact is the one that the line describes, coming after these earlier ones.
spec fn Stage.means(self, line: Line, fact: Fact, earlier: [Fact]) -> Bool {
  match (line.words, fact) {
    (["score", region, player, points], :score(score)) => @is_named(score.player, player)
      and parsed_int(points) == score.points
      and @regions.keys().get(score.region) == region
      and score.time == line.number
    (["disqualify", region, player, points], :removal(:disqualify(score))) => {
      id = @regions.position(region) else return false
      @is_named(score.player, player)
        and parsed_int(points) == score.points
        and is_first_to_go(score, id, earlier)
    }
    (["remove", _, player], :removal(:remove_player(removed))) => @is_named(removed, player)
    else => false
  }
}

spec fn Stage.is_named(self, player: Player, name: Str) -> Bool {
  @players.keys().get(Int(player)) == name
}

// The history has one fact for each line that gives one, in the same order, and no others.
spec fn Stage.has_played(self, instructions: [Line]) -> Bool {
  given = instructions.filter(line => line.gives_a_fact())
  given.size == @history().size
    and every i, line in given { @means(line, @history()[i], @history()[..i]) }
}

// Returns what the scenario shows, followed by the final lists and, unless it's brief, the traffic.
pub fn play(script: Str, seed: Int, relays: Bool = false, brief: Bool = false) -> Text {
  var lines = List<Line>()
  for index, text in script.lines() {
    words = words_before_comment(text)
    if not words.is_empty() { lines.push(Line { number: index + 1, words }) }
  }

  end = Line { number: script.lines().size + 1, words: [] }
  regions = read_regions(lines.get(0) else end)
  top_size = read_top_size(lines.get(1) else end)
  var stage = perform_all(regions, top_size, lines[2..], seed, relays, brief)
  stage.show("At the end")
  stage.shown.join("\n") + report.ending(stage.simulation, brief)
}

fn perform_all(
  take regions: Set<Text>,
  top_size: TopSize,
  instructions: [Line],
  seed: Int,
  relays: Bool,
  brief: Bool,
) -> Stage {
  claim if succeeds { result.has_played(instructions) }

  simulation = Simulation(regions.size, top_size, seed, relays)
  var stage = Stage { simulation, candidates: Candidates(regions.size), regions, brief }
  for at, line in instructions {
    invariant stage.has_played(instructions[..at])

    stage.perform(line) catch Mistake(mistake) { fail line.error(mistake.message) }
  }

  stage
}

// Only a word that begins with # starts a comment, since a player may be called ann#42.
fn words_before_comment(text: Str) -> List<Str> {
  var words = text.words().list()
  if words.find_where(word => word.starts_with("#")) is some(comment) { words.truncate(comment) }
  words
}

fn Line.error(self, message: Str) -> ScriptError { ScriptError { line_number: @number, message } }

fn read_regions(line: Line) -> Set<Text> {
  if line.words is not ["regions", ..] or RegionCount.of(line.words.size - 1) is none {
    fail line.error("expected `regions` and from 1 to 1,000 names")
  }

  var regions = Set<Text>()
  for name in line.words[1..] {
    if not regions.add(name) { fail line.error("there are two regions named {name}") }
  }

  regions
}

fn read_top_size(line: Line) -> TopSize {
  if line.words is ["top", word] and word.to_int() is some(size) and size >= 1 { return size }
  fail line.error("expected `top` and a number of places, from 1 up")
}

fn Stage.perform(edit self, line: Line) {
  claim if succeeds and line.gives_a_fact() {
    @history().last() is some(fact)
      and @history() == (old self).history() + [fact]
      and @means(line, fact, (old self).history())
  }

  claim if not line.gives_a_fact() { @history() == (old self).history() }

  match line.words {
    ["score", region, player, points] =>
      @record(@running_region(region), @player(player), read_points(points), time: line.number)
    ["disqualify", region, player, points] =>
      @disqualify(@running_region(region), player, read_points(points))
    ["remove", region, player] =>
      @simulation.remove(@running_region(region), :remove_player(@player(player)))
    ["stop", region] => @simulation.stop(@running_region(region))
    ["restart", region] => @simulation.restart(@region(region))
    ["cut", a, b] => @simulation.cut(@region(a), @region(b))
    ["mend", a, b] => @simulation.mend(@region(a), @region(b))
    ["loss", percent] => @simulation.faults.loss = read_percent(percent)
    ["delay", percent] => @simulation.faults.delay = read_percent(percent)
    ["repeat", percent] => @simulation.faults.repeat = read_percent(percent)
    ["exchange"] => @simulation.run_round()
    ["settle"] => @simulation.settle()
    ["show"] => @show("At line {line.number}")
    else => fail Mistake { message: "can't understand `{line.words.join(" ")}`" }
  }
}

fn Stage.record(edit self, region: Size, player: Player, points: Int, time: Int) {
  score = @simulation.record(region, player, points, time)
  @candidates.add(score)
}

fn Stage.disqualify(edit self, region: Size, name: Str, points: Int) {
  claim if succeeds {
    @history().last() is some(:removal(:disqualify(score)))
      and @history() == (old self).history() + [Fact.removal(:disqualify(score))]
      and @is_named(score.player, name)
      and score.points == points
      and is_first_to_go(score, region, (old self).history())
  }

  player = @player(name)
  score = @candidates.choose(region, player, points)
    else fail Mistake { message: "{name} has no score of {points} left to disqualify" }
  @candidates.remove(score)
  @simulation.remove(region, :disqualify(score))
}

fn Stage.show(edit self, title: Str) {
  expected = @referee.top_list(@simulation.cluster.history, @simulation.cluster.top_size)
  boards = report.leaderboards(
    @simulation,
    expected,
    @regions.keys(),
    @brief,
    player => @players.key_at(Int(player)),
  )
  @shown.push("{title}:\n{boards}")
}

fn Stage.player(edit self, name: Str) -> Player {
  claim @is_named(result, name)

  @players.add(name)
  Player(@players.position(name) else panic("the name was just added"))
}

fn Stage.region(self, name: Str) -> Size {
  @regions.position(name) else fail Mistake { message: "there's no region named {name}" }
}

fn Stage.running_region(self, name: Str) -> Size {
  region = @region(name)
  if not @simulation.is_running(region) { fail Mistake { message: "{name} is stopped" } }
  region
}

fn read_points(word: Str) -> Int {
  word.to_int() else fail Mistake { message: "expected a 64-bit whole number, but found {word}" }
}

fn read_percent(word: Str) -> Percent {
  if word.to_int() is some(number) and Percent.of(number) is some(percent) { return percent }
  fail Mistake { message: "expected a percentage from 0 to 99, but found {word}" }
}
