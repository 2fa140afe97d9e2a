# crumble
Measures how a network's connectivity decays as its nodes fail, and picks a few nodes to reinforce so that the most pairs stay connected.
