# Made-up blocks, counted from 1 with the end included.
# from	sequence	start	end	to	sequence	start	end	strand	score
v1	chr1	1	10000	v2	chr1	2001	12000	+	900
v1	chr1	10001	10400	v2	chr1	13101	13500	+	900
v1	chr1	11001	14000	v2	chr1	13501	16500	-	900
v1	chr1	14001	15100	v2	chr1	16801	17900	+	900
v1	scaffold_9	1	500	v2	chr1	17901	18400	+	700
v1	chr1	15101	20000	v2	chr1	18401	23300	+	900
v1	chr1	15501	16300	v2	chr4	52001	52800	-	900
v1	chr1	8401	9000	v2	chr5	701	1300	+	300
