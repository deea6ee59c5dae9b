# decibels
Converts between decibels and gains with integers alone, for the faders and meters of a mixing desk.
