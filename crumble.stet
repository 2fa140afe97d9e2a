// Measures how a network's connectivity decays as its nodes fail, and picks nodes to reinforce.

pub module

import ./src/network as networks
import ./src/problem

pub type Network = networks.Network
pub type Link = networks.Link
pub type Demand = networks.Demand
pub type Problem = problem.Problem
