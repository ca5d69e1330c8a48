unit,inside
Container A,
Pallet 1,Container A
Pallet 2,Container A
Container B,
Pallet 3,Container B
Pallet 4,Container B
