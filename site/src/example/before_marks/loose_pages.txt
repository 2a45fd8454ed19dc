# Cover is missing
160-86
163-84
248-70
312-32
156-88
030-36
323-34
240-67 # foliation
032-41
270-60 # foliation
062-40
049-37 # slickensides
042-35
148-87 # calcite fill
034-35
246-60
