# The chase, first cut
frame 0                   40                  80                  120
      |...................|...................|...................|
V3                                       [rain 101 transparent //]
V2         [sh015 501 ==]
V1    [sh010 1001 =================/////sh020 2001 50% ==========]
