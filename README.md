# Lattice Node Neighbor Maps
An HTTP service that gives compute nodes their block of a four-dimensional simulation and their
neighbors, and rebuilds the arrangement when members drop out.
