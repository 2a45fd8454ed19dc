@ 1244 # by true north
163, 90
228, 37
170, 84
119, 38
064, 60
156, 85
140, 42NE
342, 83
137, 43 # clay, 5 mm
153, 43
072, 71
074, 59
333, 89
@ 1280
244, 39
144, 34
348, 81 # calcite fill
138, 41
090, 63
080, 71
220, 33
209, 20 # rough
161, 88 # calcite fill
075, 66
026, 11
228, 42
