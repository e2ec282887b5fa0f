# A new branch down Mill Lane, which picks up two side streets on its way to the works.
title Mill Lane branch

cover 1.2
clearance 0.3
step 0.02
match crowns

size 150 flattest 1:100 steepest 1:15 wall 10
size 225 flattest 1:180 steepest 1:20 wall 15
size 300 flattest 1:250 steepest 1:30 wall 20

manhole MH1 ground 54.20
manhole MH2 ground 53.55
manhole MH3 ground 53.40
manhole MH4 ground 52.30
manhole MH5 ground 51.60
manhole MH6 ground 51.35
manhole H1 ground 57.90
manhole H2 ground 56.80
manhole S1 ground 52.10
manhole S2 ground 51.95
plant Works ground 51.10 invert 48.20

pipe MH1 MH2 length 48 size 150
  crossing "Telecom duct" at 14 top 53.45 size 100
pipe MH2 MH3 length 62 size 150
  ground at 30 level 53.80
pipe MH3 MH4 length 55 size 225
  crossing "Storm drain" at 21 top 50.70 size 600
pipe MH4 MH5 length 70 size 225
  ground at 26 level 52.05
  ground at 32 level 51.25    # the mill race
  ground at 38 level 51.90
pipe MH5 MH6 length 64 size 300
  crossing "Water main" at 24 top 50.05 size 400 clearance 0.5 under
pipe MH6 Works length 45 size 300
  crossing "11 kV cable" at 28 top 50.40 size 150

# Hill Road
pipe H1 H2 length 42 size 150
pipe H2 MH3 length 38 size 150

# School Close
pipe S1 S2 length 36 size 150 cover 0.9
pipe S2 MH5 length 44 size 150 cover 0.9
  crossing "Gas main" at 30 top 50.10 size 180
