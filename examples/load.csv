unit,item,primary,subsidiary
Pallet 1,paint,flammable,
Pallet 1,thinner,flammable,toxic
Pallet 2,fuel,flammable,
Pallet 2,etchant,corrosive,oxidizer;toxic
Pallet 3,pesticide,toxic,
Pallet 3,herbicide,toxic,
