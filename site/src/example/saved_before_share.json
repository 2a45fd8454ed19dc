{"notebooks":[{"id":1,"name":"Day shift","text":"@ 1240\n069/84\n158/55\n159/66 # foliation\n058/55\n157/63 # foliation\n164/56\n163/57\n305/70\n250/89\n164/66\n227/43\n151/56\n150/72 # foliation\n304/40\n158/57\n156/79\n163/50\n170/62\n@ 1262.5 # after the bend\n316/30\n159/54\n272/72\n220/37\n315/45\n253/90\n156/63\n151/60\n062/86\n177/67 # foliation, mica\n140/66\n162/53\n065/85 # open 2 mm, dripping\n069/83\n147/70\n323/25\n233/42\n344/37\n","convention":"direction_dip","unit":"degrees","letter_o":"unknown","declination":3.50},{"id":2,"name":"Équipe de nuit","text":"@ 1+248\nN43E 65SE\nN65E 33NO\nN69E 55S\nN68E 58 # side smudged\nN63E 37NO\nN76E 59S\nN45O 33SO\nN65E 50SE\nN35O 43SO\nN56E 69SE\nN62E 70SE\nN44E 35NE\nN63E 60SE\nN81E 73S # blast damage?\nN42E 26NO\nN15O 82O\nN56E 47NO\n@ 1+275,5 m # après le tir\nN48E 36NO\nN54O 45SO # clay, 5 mm\nN57E 68SE\nN54E 40NO # rough\nN49E 63SE\nN21O 87O\nN75E 30N\nN54E 46NO\nN16O 85E\nN49O 36SO\nN9O 89O # open 2 mm, dripping\nN67E 68SE\nN38E 27NO\n","convention":"lettered","unit":"degrees","letter_o":"west","declination":3.50},{"id":3,"name":"Consultant","text":"@ 1244 # by true north\n163, 90\n228, 37\n170, 84\n119, 38\n064, 60\n156, 85\n140, 42NE\n342, 83\n137, 43 # clay, 5 mm\n153, 43\n072, 71\n074, 59\n333, 89\n@ 1280\n244, 39\n144, 34\n348, 81 # calcite fill\n138, 41\n090, 63\n080, 71\n220, 33\n209, 20 # rough\n161, 88 # calcite fill\n075, 66\n026, 11\n228, 42\n","convention":"right_hand","unit":"degrees","letter_o":"unknown","declination":0.00},{"id":4,"name":"Loose pages","text":"@ 1252 # cover is missing\n160-86\n163-84\n248-70\n312-32\n156-88\n030-36\n323-34\n240-67 # foliation\n032-41\n270-60 # foliation\n062-40\n049-37 # slickensides\n042-35\n148-87 # calcite fill\n034-35\n246-60\n","unit":"degrees","letter_o":"unknown","declination":3.50}],"heading":148.00,"stretches":{"all":[{"id":1,"from":1230.00,"to":1260.00,"heading":148.00},{"id":2,"from":1260.00,"to":1300.00,"heading":118.00}]},"settings":{"cone":20,"least_size":6},"next_id":5}
