// Makes a proposal meet the orders, with little change to its scores. An order compares weights
// whatever their units, so it's the weight that matters less to the scores that moves more.

import graph { UnionFind }
import ../core/input { Order, Weights }
import ../core/limits
import ./gauge { Gauge }

// Signals that share one weight. Each counts toward the `mass` by the square of its spread.
data Pool { weight: F64, mass: F64 }

type Pools { members: UnionFind, by_root: List<Pool> }

// The two sides of a broken order are pooled at their mean, until none is broken.
pub fn meet_orders(proposal: [F32], orders: [Order], gauge: Gauge) -> Weights {
  var weights = copy proposal
  if orders.is_empty() { return weights }
  give_way(edit weights, orders, gauge)
  var pools = Pools {
    members: UnionFind.new(),
    by_root: List.filled_by(weights.size, at => Pool {
      weight: weights[at],
      mass: gauge.spread(at).powi(2),
    }),
  }

  loop {
    // Mending the worst first often mends others, whose signals then stay out of the pool.
    var broken = orders.map(order => (order, pools.lead(order))).filter(((_, lead)) => lead < 0.0)
    if broken.is_empty() { break }
    broken.sort_by(((_, lead)) => lead)
    for (order, _) in broken {
      if pools.lead(order) < 0.0 { pools.join(order) }
    }
  }

  List.filled_by(weights.size, signal => F32(pools.of(signal).weight))
}

// Meets what orders it can by moving only the weights of signals that never vary. It leaves none
// broken between two of those, so no pool is ever made of them alone, with no mass to divide by.
pub fn give_way(edit weights: [F32], orders: [Order], gauge: Gauge) {
  limits.raise(edit weights, orders.filter(order => not gauge.varies(order.higher)))
  limits.lower(edit weights, orders.filter(order => not gauge.varies(order.lower)))
}

fn Pools.of(edit self, signal: Int) -> Pool { @by_root[@members.find(signal)] }

// This is negative if the order is broken.
fn Pools.lead(edit self, order: Order) -> F64 { @of(order.higher).weight - @of(order.lower).weight }

fn Pools.join(edit self, order: Order) {
  (higher, lower) = (@of(order.higher), @of(order.lower))
  mass = higher.mass + lower.mass
  weight = (higher.mass * higher.weight + lower.mass * lower.weight) / mass
  _ = @members.union(order.higher, order.lower)
  @by_root[@members.find(order.higher)] = Pool { weight, mass }
}
