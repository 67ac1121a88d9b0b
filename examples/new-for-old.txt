# A mirror joins while the only one that knows of a withdrawal is cut off, and then replaces it.
mirrors lima oslo
publish lima 3/4/2 harbor
settle
split oslo
withdraw oslo 3/4/2
publish oslo 3/5/2 airport
join tokyo
retire oslo
wait 1m
show
heal
settle
expect oslo gone
expect tokyo 3/4/2 absent
expect tokyo 3/5/2 shows airport

# A write that nobody else has heard of goes with its disk.
publish lima 3/6/2 bridge
wipe lima
settle
expect lima 3/6/2 absent
