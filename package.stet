stet 55

limits src/segregate/main.stet
  may read args
