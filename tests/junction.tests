import crumble { Measure }
import random
import ../src/failures { mark, spared }
import ../src/junction { Junction }
import ../src/survivors { Survivors, value_of }
import ./model { direct_count, random_network, random_nodes }

test "a junction that's kept gains what a direct count does, as each other node returns" (
  seed: u32,
) {
  var rng = random.new(seed)
  measure = each(Measure.largest, :served)
  network = random_network(edit rng, rng.between(1, 12))
  order = random_nodes(edit rng, network.node_count)
  node = order.first() else return
  var survivors = Survivors.of(network, spared(order, mark(network.node_count, [])), measure)
  var junction = Junction(network, survivors, node)
  for step in reverse 1..order.size {
    returning = Junction(network, survivors, order[step])
    junction.before_return(network, survivors, returning)
    was = copy survivors
    survivors.restore(network, order[step])
    junction.after_return(proof_only(network), proof_only(was), survivors, returning)
    gain = value_of(direct_count(network, order[..step], [node]), measure)
      - value_of(direct_count(network, order[..step], []), measure)
    expect junction.gain(proof_only(network), survivors) == gain
  }
}
