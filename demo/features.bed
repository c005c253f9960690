# Made-up genes, counted from 0 with the end left out. The last two columns are this demo's own.
# sequence	start	end	id	score	strand	edition	track
chr1	10400	11600	RBCS1	0	+	v2	genes
chr1	12200	13000	NEW7	0	-	v2	genes
chr1	14300	15500	PHYB	0	-	v2	genes
chr1	17000	18400	FLC	0	+	v2	genes
chr1	7500	8200	LHCB2	0	-	v1	genes
chr1	8400	9600	RBCS1	0	+	v1	genes
chr1	9500	10400	CHS	0	+	v1	genes
chr1	10500	10900	LOST3	0	-	v1	genes
chr1	12000	13200	PHYB	0	+	v1	genes
chr1	14200	15100	FLC	0	+	v1	genes
chr1	15600	16200	RPP5	0	-	v1	genes
scaffold_9	0	500	FLC-like	0	+	v1	genes
