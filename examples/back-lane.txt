title Back Lane
cover 1.2
clearance 0.3
size 150 flattest 1:100 steepest 5% wall 10
manhole A ground 52.4
manhole B ground 51.9
plant Works ground 51.5 invert 48.5
pipe A B length 45 size 150
  ground at 20 level 51.6    # a ditch
  drain Cellar at 30 invert 50.2 size 100 length 12.5 slope 1:60
pipe B Works length 60 size 150
  crossing "Gas main" at 12 top 50.3 size 180
drain School into B invert 50.4 size 150
