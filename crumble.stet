// Measures how a network's connectivity decays as its nodes fail, and picks nodes to reinforce.

pub module

must only panic explicitly
must terminate

part src/replay
part src/orders
part src/summary
part src/totals
part src/protection
part src/plans
part src/proofs/replay
part src/proofs/summary
part src/proofs/totals
part src/proofs/protection
part src/proofs/plans

import random
import ./src/bounds { max_total }
import ./src/direct_count { flags, is_at_most, is_direct_count, total_from, total_over, up_after }
import ./src/failures { are_nodes, check_order, is_order, mark, spared, step_back }
import ./src/largest_or_served_gains { add_largest_or_served_gains }
import ./src/network as networks { degree }
import ./src/offers as offering { Choices, are_offers, check_offers, outranks }
import ./src/pair_gains { add_pair_gains }
import ./src/problem
import ./src/proofs/routes { counts_stay_up, total_from_fits }
import ./src/survivors as surviving { Survivors, counts_are_direct, value_is_direct, value_of }

pub type Network = networks.Network
pub type Link = networks.Link
pub type Demand = networks.Demand
pub type Problem = problem.Problem
pub type Point = surviving.Point
pub type Measure = surviving.Measure
pub type Offer = offering.Offer
pub type PlanPick = offering.PlanPick
pub type Way = offering.Way

// A total over fewer than 2^63 points fits in an i128. No 64-bit machine has room for more, but the
// prover can't know that, so this is the one panic that's left.
fn more_than_memory_holds() -> never { panic("the input has 2^63 points or more") }
