Every fader is at 0 dB
             fader      meter  -60       -40       -20       0
  bass     0.00 dB  -12.00 dB  #########################......
  keys     0.00 dB  -18.00 dB  ######################.........
  voice    0.00 dB  -24.00 dB  ###################............
  bell     0.00 dB  -36.00 dB  #############..................
  master   0.00 dB   -6.82 dB  ###########################....

The bass comes down, the voice goes up and the bell is off
             fader      meter  -60       -40       -20       0
  bass    -6.00 dB  -18.00 dB  ######################.........
  keys     0.00 dB  -18.00 dB  ######################.........
  voice   +9.50 dB  -14.50 dB  #######################........
  bell     -inf dB    -inf dB  ...............................
  master   0.00 dB   -7.13 dB  ###########################....

The master is pushed as far as it goes
             fader      meter  -60       -40       -20       0
  bass    -6.00 dB  -18.00 dB  ######################.........
  keys     0.00 dB  -18.00 dB  ######################.........
  voice   +9.50 dB  -14.50 dB  #######################........
  bell     -inf dB    -inf dB  ...............................
  master +12.00 dB   +4.87 dB  ############################### CLIP

The master is pulled down
             fader      meter  -60       -40       -20       0
  bass    -6.00 dB  -18.00 dB  ######################.........
  keys     0.00 dB  -18.00 dB  ######################.........
  voice   +9.50 dB  -14.50 dB  #######################........
  bell     -inf dB    -inf dB  ...............................
  master -30.00 dB  -37.13 dB  ############...................

The master fades back to 0 dB: 1 of 3 seconds
             fader      meter  -60       -40       -20       0
  bass    -6.00 dB  -18.00 dB  ######################.........
  keys     0.00 dB  -18.00 dB  ######################.........
  voice   +9.50 dB  -14.50 dB  #######################........
  bell     -inf dB    -inf dB  ...............................
  master   0.00 dB  -27.18 dB  #################..............

The master fades back to 0 dB: 2 of 3 seconds
             fader      meter  -60       -40       -20       0
  bass    -6.00 dB  -18.00 dB  ######################.........
  keys     0.00 dB  -18.00 dB  ######################.........
  voice   +9.50 dB  -14.50 dB  #######################........
  bell     -inf dB    -inf dB  ...............................
  master   0.00 dB  -17.18 dB  ######################.........

The master fades back to 0 dB: 3 of 3 seconds
             fader      meter  -60       -40       -20       0
  bass    -6.00 dB  -18.00 dB  ######################.........
  keys     0.00 dB  -18.00 dB  ######################.........
  voice   +9.50 dB  -14.50 dB  #######################........
  bell     -inf dB    -inf dB  ...............................
  master   0.00 dB   -7.18 dB  ###########################....

The voice is muted
             fader      meter  -60       -40       -20       0
  bass    -6.00 dB  -18.00 dB  ######################.........
  keys     0.00 dB  -18.00 dB  ######################.........
  voice   +9.50 dB    -inf dB  ............................... MUTE
  bell     -inf dB    -inf dB  ...............................
  master   0.00 dB  -11.98 dB  #########################......

The voice is unmuted
             fader      meter  -60       -40       -20       0
  bass    -6.00 dB  -18.00 dB  ######################.........
  keys     0.00 dB  -18.00 dB  ######################.........
  voice   +9.50 dB  -14.50 dB  #######################........
  bell     -inf dB    -inf dB  ...............................
  master   0.00 dB   -7.13 dB  ###########################....

