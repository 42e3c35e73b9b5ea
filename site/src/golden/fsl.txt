== Faces_and_houses_Faces_cue.txt
4.1	0.5	1
19.4	0.5	1
34.7	0.5	1
50.0	0.5	1
65.3	0.5	1
80.6	0.5	1
110.1	0.5	1
125.4	0.5	1
140.7	0.5	1
156.0	0.5	1
171.3	0.5	1
186.6	0.5	1
== Faces_and_houses_Faces.txt
6.1	1.5	1
21.4	1.5	1
36.7	1.5	1
52.0	1.5	1
67.3	1.5	1
82.6	1.5	1
112.1	1.5	1
127.4	1.5	1
142.7	1.5	1
158.0	1.5	1
173.3	1.5	1
188.6	1.5	1
== Faces_and_houses_Houses_cue.txt
11.8	0.5	1
27.1	0.5	1
42.4	0.5	1
57.7	0.5	1
73.0	0.5	1
88.3	0.5	1
117.8	0.5	1
133.1	0.5	1
148.4	0.5	1
163.7	0.5	1
179.0	0.5	1
194.3	0.5	1
== Faces_and_houses_Houses.txt
13.8	1.5	1
29.1	1.5	1
44.4	1.5	1
59.7	1.5	1
75.0	1.5	1
90.3	1.5	1
119.8	1.5	1
135.1	1.5	1
150.4	1.5	1
165.7	1.5	1
181.0	1.5	1
196.3	1.5	1
