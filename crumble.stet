// Measures how a network's connectivity decays as its nodes fail, and picks nodes to reinforce.

pub module

part src/replay, src/orders, src/summary, src/protection

import random
import ./src/failures { check_order, mark, spared }
import ./src/gains { add_gains }
import ./src/network as networks
import ./src/problem
import ./src/survivors as surviving { Survivors }

pub type Network = networks.Network
pub type Link = networks.Link
pub type Demand = networks.Demand
pub type Problem = problem.Problem
pub type Point = surviving.Point
