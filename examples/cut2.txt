# The chase, second cut: no insert, and an earlier dissolve
frame 0                   40                  80                  120
      |...................|...................|...................|
V3                        [rain 101 transparent //]
V1    [sh010 1001 ========/////sh020 2001 50% ====]
