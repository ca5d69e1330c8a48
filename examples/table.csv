first,second,ruling
flammable,flammable,allowed
flammable,toxic,allowed
flammable,oxidizer,forbidden
corrosive,toxic,allowed
