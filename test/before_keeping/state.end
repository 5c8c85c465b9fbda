
1721085815 18139 31 2 4853
