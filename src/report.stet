// Describes a simulation for people to read.
import unicode
import ./cluster { Cluster }
import ./reference
import ./rules { is_top_list }
import ./scores { Player, Score }
import ./simulation { Simulation }
import ./traffic

data Standings { tops: List<List<Score>>, differing: Int }

fn standings_of(cluster: Cluster, expected: [Score]) -> Standings {
  proved require is_top_list(expected, cluster.top_size, cluster.history)
  claim result.tops.size == cluster.regions.size
  claim every id, region in cluster.regions { result.tops[id] == region.top_list() }
  claim (result.differing == 0) == every top in result.tops { top == expected }
  claim if cluster.owes_no_offer_on_any_link() { result.differing == 0 }

  tops = cluster.regions.map(region => region.top())
  prove if cluster.owes_no_offer_on_any_link() {
    every top in tops { top == expected }
  } by {
    cluster.agrees_once_settled()
  }

  Standings { tops, differing: tops.count(top => top != expected) }
}

// Every region's list, side by side with the one that all the valid scores give. A brief report
// doesn't say how many rounds they took.
pub fn leaderboards(
  simulation: Simulation,
  expected: [Score],
  region_names: [Text],
  brief: Bool,
  player_name: fn(Player) -> Text,
) -> Text {
  proved require is_top_list(expected, simulation.cluster.top_size, simulation.cluster.history)

  Standings { tops, differing } = standings_of(simulation.cluster, expected)
  var headings: List<Text> = ["#"]
  for id, name in region_names {
    headings.push(if simulation.is_running(id) { name } else { "{name} (stopped)" })
  }

  var rows: List<List<Text>> = [headings + ["all valid scores"]]
  columns = tops + [expected]
  for place in 0..longest(columns) {
    var row: List<Text> = ["{place + 1}"]
    for column in columns {
      row.push(match column.get(place) {
        some(score) => "{player_name(score.player)} {score.points.with_commas()}"
        none => "-"
      })
    }

    rows.push(row)
  }

  unicode.format_table(rows, [:right]) + verdict(simulation, region_names, differing, brief)
}

fn longest(columns: [List<Score>]) -> Size {
  var size: Size = 0
  for column in columns { size = max(size, column.size) }
  size
}

fn verdict(simulation: Simulation, region_names: [Text], differing: Int, brief: Bool) -> Text {
  when = if brief { "" } else { " after {simulation.rounds.with_noun("round", "rounds")}" }
  wrong = "Lists that differ from all valid scores: {differing}.\n"
  match settlement_of(simulation) {
    :unsettled => "Not settled{when}. {wrong}"
    :in_groups(groups) => {
      names = groups.map(group => group.map(id => region_names[id]).join(" "))
      "Settled in groups{when}: {names.join(" | ")}. {wrong}"
    }
    :everywhere => {
      if differing > 0 { panic("exchanges have settled on a wrong list") }
      "Settled{when}. Every list equals the one from all valid scores.\n"
    }
  }
}

type Settlement = unsettled | in_groups(List<List<Size>>) | everywhere

fn settlement_of(simulation: Simulation) -> Settlement {
  spec state = simulation.cluster
  claim result is :unsettled or state.owes_no_message_on_working_links(simulation.outages)
  claim if result is :in_groups(found) {
    state.relays and every group in found { simulation.outages.is_group(group, state.regions.size) }
  }

  // It never says that every list is right when one is wrong.
  claim if result is :everywhere {
    every region in state.regions {
      region.top() == reference.top_list(state.history, state.top_size)
    }
  }

  Simulation { cluster, outages, .. } = simulation
  if not cluster.relays {
    if cluster.has_offer_for_any_link() { return :unsettled }

    proof cluster.agrees_once_settled()
    return :everywhere
  }

  groups = outages.groups(cluster.regions.size)
  if groups.is_empty() or simulation.has_message_for_working_link() { return :unsettled }
  if any id in 0..cluster.regions.size { not groups[0].has(id) } { return :in_groups(groups) }

  proof cluster.agrees_once_joined(outages, groups[0])
  :everywhere
}

// What follows the last lists.
pub fn ending(simulation: Simulation, brief: Bool) -> Text {
  if brief { "" } else { "\n{traffic_saved(simulation)}" }
}

fn traffic_saved(simulation: Simulation) -> Text {
  Simulation { cluster, traffic: used, .. } = simulation
  full = traffic.full_replication(cluster.history, cluster.regions.size)
  recorded = cluster.history.count(fact => fact is :score(_))
  comparison = unicode.format_table(
    [
      ["traffic", "sent", "copying everything", "saved"],
      compare("scores", used.sent.scores, full.scores),
      compare("removals", used.sent.removals, full.removals),
      compare("bytes", used.sent.bytes, full.bytes),
    ],
    [:left, :right, :right, :right],
  )

  comparison
    + "Scores: {recorded.with_commas()} recorded, {used.shared.size.with_commas()} shared, "
    + "{used.releases.count.with_commas()} of those released after being held back.\n"
    + "Messages: {used.messages.with_commas()} sent, {used.lost.with_commas()} lost. "
    + "Restarts: {simulation.restarts.with_commas()}.\n"
}

fn compare(title: Str, sent: Int, full: Int) -> List<Text> {
  [title, sent.with_commas(), full.with_commas(), saving(sent, full)]
}

// Rounds down, so that it only says 100% if nothing was sent.
fn saving(sent: Int, full: Int) -> Text {
  if full == 0 { return "-" }
  tenths = (1000 * (full - sent)).floor_div(full)
  "{(F64(tenths) / 10.0).to_fixed(1)}%"
}
