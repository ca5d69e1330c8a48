unit,item,primary,subsidiary
Pallet 1,fuel,flammable,
Pallet 2,bleach,oxidizer,
