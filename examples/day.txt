run 1
stand 1: reads 120, shearer Ana, class ewes
stand 2: reset, shearer Ben, class ewes
stand 1: reads 163, shearer Ben   # 8:40, Ana and Ben swap stands
stand 2: reads 48, shearer Ana
stand 1: reads 190
stand 2: reads 71

run 2
stand 1: reads 190, reset, class lambs
stand 2: reads 71, class rams
stand 2: reads 83, class lambs
stand 1: reads 88
stand 2: reads 140
