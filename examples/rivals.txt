# Publishers on the two sides of a split write the same tiles.
mirrors lima oslo tokyo
publish lima 5/1/1 bridge
publish lima 5/1/2 park
settle
split tokyo

# Of two updates, the later one is shown.
publish lima 5/1/1 bridge-closed
wait 10s
publish tokyo 5/1/1 bridge-reopened

# A withdrawal doesn't cover an update that its mirror hadn't heard of.
publish tokyo 5/1/2 park-with-lake
withdraw lima 5/1/2
settle
show

heal
settle
expect lima 5/1/1 shows bridge-reopened
expect lima 5/1/2 shows park-with-lake

# Now that both updates are known, one withdrawal removes them both.
withdraw oslo 5/1/1
settle
expect tokyo 5/1/1 withdrawn
