# Front à 1248 m
N43E 65SE
N65E 33NO
N69E 55S
N68E 58 # side smudged
N63E 37NO
N76E 59S
N45O 33SO
N65E 50SE
N35O 43SO
N56E 69SE
N62E 70SE
N44E 35NE
N63E 60SE
N81E 73S # blast damage?
N42E 26NO
N15O 82O
N56E 47NO
N48E 36NO
N54O 45SO # clay, 5 mm
N57E 68SE
N54E 40NO # rough
N49E 63SE
N21O 87O
N75E 30N
N54E 46NO
N16O 85E
N49O 36SO
N9O 89O # open 2 mm, dripping
N67E 68SE
N38E 27NO
