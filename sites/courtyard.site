# Two stone walls of a courtyard, under sandy soil.
stakes 32
spacing 0.5
soil 150
contact 1500

#    left  right  top  bottom  resistivity
wall 3.6   4.4    0.3  1.4     2000
wall 9.5   10.7   0.4  1.5     2000

stake 14 18000
stake 15 9000
stake 29 loose
