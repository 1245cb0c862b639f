0
SECTION
2
HEADER
9
$INSUNITS
70
4
0
ENDSEC
0
SECTION
2
ENTITIES
0
LWPOLYLINE
100
AcDbEntity
8
cut
100
AcDbPolyline
90
23
70
1
10
0
20
-40
10
60
20
-40
10
60
20
0
10
100
20
0
10
100
20
-30
10
160
20
-30
10
160
20
0
10
200
20
0
10
212
20
4
10
212
20
96
10
200
20
100
10
194
20
120
10
163
20
120
10
160
20
100
10
160
20
140
10
155
20
155
10
105
20
155
10
100
20
140
10
100
20
100
10
97
20
120
10
66
20
120
10
60
20
100
10
0
20
100
0
LWPOLYLINE
100
AcDbEntity
8
cut
100
AcDbPolyline
90
4
70
1
10
15
20
40
10
45
20
40
10
45
20
80
10
15
20
80
0
LINE
8
crease
10
60
20
0
11
60
21
100
0
LINE
8
crease
10
100
20
0
11
100
21
100
0
LINE
8
crease
10
160
20
0
11
160
21
100
0
LINE
8
crease
10
200
20
0
11
200
21
100
0
LINE
8
crease
10
60
20
100
11
200
21
100
0
LINE
8
crease
10
100
20
140
11
160
21
140
0
LINE
8
crease
10
0
20
0
11
60
21
0
0
LINE
8
crease
10
100
20
0
11
160
21
0
0
TEXT
8
names
10
20
20
20
40
2.5
1
front
0
TEXT
8
names
10
70
20
50
40
2.5
1
right
0
TEXT
8
names
10
120
20
50
40
2.5
1
back
0
TEXT
8
names
10
170
20
50
40
2.5
1
left
0
TEXT
8
names
10
202
20
50
40
2.5
1
seam
0
TEXT
8
names
10
120
20
120
40
2.5
1
lid
0
TEXT
8
names
10
120
20
146
40
2.5
1
tuck
0
TEXT
8
names
10
70
20
110
40
2.5
1
right dust
0
TEXT
8
names
10
170
20
110
40
2.5
1
left dust
0
TEXT
8
names
10
20
20
-20
40
2.5
1
floor
0
TEXT
8
names
10
120
20
-15
40
2.5
1
floor flap
0
ENDSEC
0
EOF
