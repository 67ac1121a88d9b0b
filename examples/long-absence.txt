# A mirror sleeps through a withdrawal and the purge of its marker. It returns with two tiles that
# the others lack, and has to drop one and keep the other.
mirrors lima oslo tokyo
publish lima 3/4/2 harbor
settle
publish tokyo 3/5/2 airport
crash tokyo
withdraw oslo 3/4/2
settle
show
wait 1m
restart tokyo
show
settle
expect tokyo 3/4/2 absent
expect lima 3/5/2 shows airport
