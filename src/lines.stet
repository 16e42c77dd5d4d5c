// Reads a scenario's text: its heading, and the words of each line after that. What an instruction
// means is left until it's played, so that the mistake that's reported is always the first.
import ./scores { TopSize }
import ./simulation { Percent, RegionCount }

pub data ScriptError { line_number: Int, message: Text }

// What's wrong with an instruction, before it's given its line's number.
pub data Mistake { message: Text }

pub data Line { number: Int, words: List<Str> }
pub data Script { regions: Set<Text>, top_size: TopSize, instructions: List<Line> }

pub fn read_script(script: Str) -> Script {
  var lines = List<Line>()
  for index, text in script.lines() {
    words = words_before_comment(text)
    if not words.is_empty() { lines.push(Line { number: index + 1, words }) }
  }

  end = Line { number: script.lines().size + 1, words: [] }
  regions = read_regions(lines.get(0) else end)
  top_size = read_top_size(lines.get(1) else end)
  lines.remove_range(0, 2)
  Script { regions, top_size, instructions: lines }
}

// Only a word that begins with # starts a comment, since a player may be called ann#42.
fn words_before_comment(text: Str) -> List<Str> {
  var words = text.words().list()
  if words.find_where(word => word.starts_with("#")) is some(comment) { words.truncate(comment) }
  words
}

pub fn Line.error(self, message: Str) -> ScriptError {
  ScriptError { line_number: @number, message }
}

fn read_regions(line: Line) -> Set<Text> {
  if line.words is not ["regions", ..] or RegionCount.of(line.words.size - 1) is none {
    fail line.error("expected `regions` and from 1 to 1,000 names")
  }

  var regions = Set<Text>()
  for name in line.words[1..] {
    if not regions.add(name) { fail line.error("there are two regions named {name}") }
  }

  regions
}

fn read_top_size(line: Line) -> TopSize {
  if line.words is ["top", word] and word.to_int() is some(size) and size >= 1 { return size }
  fail line.error("expected `top` and a number of places, from 1 up")
}

pub fn read_points(word: Str) -> Int {
  word.to_int() else fail Mistake { message: "expected a 64-bit whole number, but found {word}" }
}

pub fn read_percent(word: Str) -> Percent {
  if word.to_int() is some(number) and Percent.of(number) is some(percent) { return percent }
  fail Mistake { message: "expected a percentage from 0 to 99, but found {word}" }
}
