customer,day,cents
1,2026-11-02,1250
1,2026-11-20,8900
1,2026-12-01,430
2,2026-11-05,15000
3,2026-12-14,2200
3,2026-12-15,6100
4,2026-11-28,990
5,2026-12-03,7400
6,2026-12-09,310
6,2026-12-22,5600
7,2026-11-11,1800
8,2026-12-30,12000
