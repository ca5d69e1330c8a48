// Checks whether dangerous goods may share a unit, which is one container or pallet.

pub module
