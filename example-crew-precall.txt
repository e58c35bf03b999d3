first call: 07:00
grace: 5m

Camera: rest 11h, walk 20m
  Ana Ruiz, rest 12h
  Ben Okafor
Hair: rest 10h, walk 15m, precall 1h30m
  Mia Cole
