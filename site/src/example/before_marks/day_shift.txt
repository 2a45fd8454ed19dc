# Face at 1240 m
069/84
158/55
159/66 # foliation
058/55
157/63 # foliation
164/56
163/57
305/70
250/89
164/66
227/43
151/56
150/72 # foliation
304/40
158/57
156/79
163/50
170/62
# Face at 1244 m
316/30
159/54
272/72
220/37
315/45
253/90
156/63
151/60
062/86
177/67 # foliation, mica
140/66
162/53
065/85 # open 2 mm, dripping
069/83
147/70
323/25
233/42
344/37
