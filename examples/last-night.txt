# A mirror loses its disk, and starts again from a backup that's out of date.
mirrors lima oslo
publish lima 3/4/2 harbor
publish lima 3/5/2 airport
publish lima 3/6/2 bridge
settle
split lima
publish lima 3/6/2 tunnel
backup lima
withdraw oslo 3/4/2
wait 1m

# The harbor has been withdrawn since, and the tunnel is listed as lost. Neither comes back.
wipe lima
restore lima from lima
heal
settle
expect lima 3/4/2 absent
expect lima 3/5/2 shows airport
expect lima 3/6/2 shows bridge
