run 1
stand 1: reads 0, shearer ANA, class Ewes
stand 2: reads 10, shearer ben, class lambs
stand 1: reads 31, reset, class rams
stand 1: reads 12
stand 2: reads 98
