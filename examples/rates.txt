# per hundred
class ewes: 245.50
class lambs: 210.5
class rams: 491
shearer Ana
shearer Ben, class ewes: 260
shearer Cy
