# segregation

A library that checks whether dangerous goods may share a container or pallet, by the user's own
compatibility table.
