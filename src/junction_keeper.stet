// Decides which junctions to keep during a backward replay, and keeps those up to date.
//
// There are two ways to have a node's junction. Making it afresh is usually cheapest, but for a hub
// or a node between large pieces, that visits much of the network in every step. Keeping it up to
// date visits the network about once in all, which is too much for a short order with many nodes to
// try. So it's made afresh until that has cost a share of one such visit, and is kept from then on.
// The gains are the same either way, and no node costs more than a few replays of its own would.

part of junction

// An effort is a guess at time, in visits to a node, a link or a demand. Listing a piece takes
// about as long as this many.
const effort_per_piece = 4

// Keeping a junction costs about this much in each step too, so only effort beyond it is counted.
const effort_per_step = 12.0

// It holds the survivors, so that no node can return without the kept junctions following.
pub type JunctionKeeper {
  pub readonly survivors: Survivors,
  // By node.
  kept: Map<Int, Junction>,
  // By node: the effort that has gone into making its junction afresh.
  efforts: List<F64>,
  // A junction is kept once its node's effort is above this.
  effort_limit: F64,
}

pub fn JunctionKeeper.new(network: Network, take survivors: Survivors) -> JunctionKeeper {
  proved require survivors.is_exact(network), survivors.measure is not :pairs
  claim result.is_exact(network) and identical(result.survivors, survivors)

  // Half a visit to each node, and to each end of a link or a demand. The share was found by
  // timing: with more, plans on hubs are slower, and with less, those on large grids are.
  demand_count = if survivors.measure is :served { network.demands.size } else { 0 }
  effort_limit = F64(network.node_count + 2 * network.links.size + 2 * demand_count) / 2.0
  efforts = List.filled(network.node_count, 0.0)
  JunctionKeeper { survivors, kept: Map(), efforts, effort_limit }
}

// Returns what the return of a node that's down would add to the survivors' measure.
pub fn JunctionKeeper.gain(edit self, network: Network, node: Int) -> Int {
  proved require @is_exact(network), @survivors.is_up.get(node) == false
  claim @is_exact(network) and identical(@survivors, old @survivors)
  claim result == gain_now(network, @survivors.is_up, @survivors.measure, node)

  if @kept.get(node) is some(junction) { return junction.gain(proof_only(network), @survivors) }

  junction = Junction(network, @survivors, node)
  gain = junction.gain(proof_only(network), @survivors)
  effort = junction.effort_to_make(network, @survivors)
  if effort > effort_per_step {
    @efforts[node] += effort - effort_per_step
    if @efforts[node] > @effort_limit { @keep(junction) }
  }

  gain
}

// Keeps a junction up to date from now until its node returns.
pub fn JunctionKeeper.keep(edit self, take junction: Junction) { @kept[junction.node] = junction }

// What it took to make a new junction, which visited the members of all its pieces but the first.
fn Junction.effort_to_make(self, network: Network, survivors: Survivors) -> F64 {
  proved require @is_exact(network, survivors)

  visits_demands = survivors.measure is :served
  demand_count = if visits_demands { network.demands_at[@node].size } else { 0 }
  var effort =
    F64(network.neighbors[@node].size + demand_count + effort_per_piece * (@touched.size - 1))
  if not visits_demands { return effort }
  for at in 1..@touched.size {
    for member in survivors.pieces.members[@touched.key_at(at)] {
      effort += F64(1 + network.demands_at[member].size)
    }
  }

  effort
}

// Brings back a node that's down, and brings the junctions that are kept up to date.
pub fn JunctionKeeper.restore(edit self, network: Network, node: Int) {
  proved require @is_exact(network), @survivors.is_up.get(node) == false
  claim @is_exact(network) and @survivors.measure == old @survivors.measure
  claim @survivors.is_up == (old @survivors.is_up).with_item_at(node, true)

  @kept.swap_remove(node)
  if @kept.is_empty() { return @survivors.restore(network, node) }

  // The tallies have to come first, since the return merges the pieces that they count.
  returning = Junction(network, @survivors, node)
  tallies =
    List.filled_by(@kept.size, at => @kept.value_at(at).joint_tally(network, @survivors, returning))
  spec was = @survivors
  @survivors.restore(network, node)
  for at, joint in tallies {
    @kept.value_at(at).catch_up(proof_only(network), proof_only(was), @survivors, returning, joint)
  }
}

// Whether the survivors are exact, and each kept junction has the counts that a new one would.
pub spec fn JunctionKeeper.is_exact(self, network: Network) -> Bool {
  @survivors.is_exact(network)
    and @survivors.measure is not :pairs
    and @efforts.size == network.node_count
    and every node, junction in @kept {
      junction.node == node and junction.is_exact(network, @survivors)
    }
}
