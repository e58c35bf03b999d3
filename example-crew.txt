# An out time at or before the first call is taken to be after midnight.
first call: 07:00
grace: 5m

Camera: rest 11h, walk 20m
  Ana Ruiz
  Ben Okafor
Grip: rest 10h, walk 30m
  Andy Bell
  Zoë Li
Sound: rest 10h, walk 10m
  Priya Nair
