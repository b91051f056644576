# Football Without Edges

A terminal puzzle: find out how a playground's edges are secretly joined, and then score with one kick that wraps around the world.
