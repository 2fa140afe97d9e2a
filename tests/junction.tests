import crumble { Measure }
import random
import ../src/failures { mark, spared }
import ../src/junction { Junction, JunctionKeeper }
import ../src/survivors { Survivors, value_of }
import ./builders { random_scenario }
import ./model { direct_count }

test "a junction that's kept gains what a direct count does, as each other node returns" (
  seed: u32,
) {
  var rng = random.new(seed)
  measure = each(Measure.largest, :served)
  (network, orders, _) = random_scenario(edit rng, rng.between(1, 12))
  order = orders[0]
  node = order.first() else return
  survivors = Survivors.of(network, spared(order, mark(network.node_count, [])), measure)
  var keeper = JunctionKeeper(network, survivors)
  keeper.keep(Junction(network, survivors, node))
  for step in reverse 1..order.size {
    keeper.restore(network, order[step])
    gain = value_of(direct_count(network, order[..step], [node]), measure)
      - value_of(direct_count(network, order[..step], []), measure)
    expect keeper.gain(network, node) == gain
  }
}
