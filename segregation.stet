// Checks whether dangerous goods may share a unit, which is one container or pallet.

pub module

import ./src/compatibility
import ./src/loads

pub type Table = compatibility.Table
pub type Ruling = compatibility.Ruling
pub type Contradiction = compatibility.Contradiction
pub type Item = loads.Item
pub type Load = loads.Load
pub type DuplicateItem = loads.DuplicateItem
