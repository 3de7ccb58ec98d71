id,city,state
1,Munich,Bavaria
2,Munich,Bavaria
3,Munich,Bavaria
4,Passau,Bavaria
5,Kassel,Hesse
6,Kassel,Hesse
7,Fulda,Hesse
8,,Hesse
