// Checks whether dangerous goods may share a unit, which is one container or pallet.

pub module

import ./src/compatibility

pub type Table = compatibility.Table
pub type Ruling = compatibility.Ruling
pub type Contradiction = compatibility.Contradiction
