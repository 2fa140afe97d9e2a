// Measures how a network's connectivity decays as its nodes fail, and picks nodes to reinforce.

pub module
