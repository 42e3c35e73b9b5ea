== task-Facesandhouses_run-01_events.tsv
onset	duration	trial_type	condition	trial
0.2	0.5	Houses cue	Houses	1
1.7	1.5	Houses	Houses	1
5.2	0.5	Faces cue	Faces	2
10.4	1.5	Faces	Faces	2
13.3	0.5	Faces cue	Faces	3
14.8	1.5	Faces	Faces	3
24.9	0.5	Houses cue	Houses	4
31.4	1.5	Houses	Houses	4
33.9	0.5	Houses cue	Houses	5
35.4	1.5	Houses	Houses	5
40.4	0.5	Faces cue	Faces	6
43.6	1.5	Faces	Faces	6
46.9	0.5	Houses cue	Houses	7
52.0	1.5	Houses	Houses	7
56.4	0.5	Faces cue	Faces	8
60.3	1.5	Faces	Faces	8
62.9	0.5	Faces cue	Faces	9
64.4	1.5	Faces	Faces	9
67.0	0.5	Houses cue	Houses	10
73.4	1.5	Houses	Houses	10
78.6	0.5	Faces cue	Faces	11
83.6	1.5	Faces	Faces	11
87.0	0.5	Houses cue	Houses	12
92.9	1.5	Houses	Houses	12
96.0	10.0	Rest	Rest	13
109.5	0.5	Houses cue	Houses	14
112.2	1.5	Houses	Houses	14
115.7	0.5	Faces cue	Faces	15
117.2	1.5	Faces	Faces	15
119.9	0.5	Faces cue	Faces	16
121.4	1.5	Faces	Faces	16
133.6	0.5	Houses cue	Houses	17
138.6	1.5	Houses	Houses	17
141.6	0.5	Faces cue	Faces	18
148.1	1.5	Faces	Faces	18
151.8	0.5	Houses cue	Houses	19
153.5	1.5	Houses	Houses	19
156.2	0.5	Houses cue	Houses	20
157.7	1.5	Houses	Houses	20
160.2	0.5	Houses cue	Houses	21
161.7	1.5	Houses	Houses	21
164.3	0.5	Faces cue	Faces	22
170.8	1.5	Faces	Faces	22
173.4	0.5	Faces cue	Faces	23
174.9	1.5	Faces	Faces	23
181.6	0.5	Faces cue	Faces	24
186.7	1.5	Faces	Faces	24
197.4	0.5	Houses cue	Houses	25
200.3	1.5	Houses	Houses	25
== task-Facesandhouses_run-02_events.tsv
onset	duration	trial_type	condition	trial
0.0	0.5	Faces cue	Faces	1
1.6	1.5	Faces	Faces	1
4.4	0.5	Houses cue	Houses	2
8.5	1.5	Houses	Houses	2
13.8	0.5	Faces cue	Faces	3
17.2	1.5	Faces	Faces	3
20.9	0.5	Houses cue	Houses	4
24.5	1.5	Houses	Houses	4
28.0	0.5	Faces cue	Faces	5
33.0	1.5	Faces	Faces	5
43.3	0.5	Houses cue	Houses	6
47.2	1.5	Houses	Houses	6
51.4	0.5	Faces cue	Faces	7
56.0	1.5	Faces	Faces	7
60.1	0.5	Houses cue	Houses	8
62.7	1.5	Houses	Houses	8
68.0	0.5	Faces cue	Faces	9
74.5	1.5	Faces	Faces	9
77.0	0.5	Faces cue	Faces	10
78.5	1.5	Faces	Faces	10
82.8	0.5	Houses cue	Houses	11
89.3	1.5	Houses	Houses	11
92.0	0.5	Houses cue	Houses	12
93.5	1.5	Houses	Houses	12
96.0	10.0	Rest	Rest	13
107.4	0.5	Houses cue	Houses	14
110.1	1.5	Houses	Houses	14
112.7	0.5	Houses cue	Houses	15
114.4	1.5	Houses	Houses	15
117.3	0.5	Faces cue	Faces	16
118.8	1.5	Faces	Faces	16
126.5	0.5	Houses cue	Houses	17
133.0	1.5	Houses	Houses	17
135.7	0.5	Faces cue	Faces	18
140.1	1.5	Faces	Faces	18
149.9	0.5	Houses cue	Houses	19
154.5	1.5	Houses	Houses	19
158.3	0.5	Faces cue	Faces	20
162.1	1.5	Faces	Faces	20
165.3	0.5	Faces cue	Faces	21
167.7	1.5	Faces	Faces	21
170.3	0.5	Faces cue	Faces	22
171.8	1.5	Faces	Faces	22
175.5	0.5	Houses cue	Houses	23
181.8	1.5	Houses	Houses	23
188.9	0.5	Faces cue	Faces	24
195.4	1.5	Faces	Faces	24
199.8	0.5	Houses cue	Houses	25
203.2	1.5	Houses	Houses	25
== Faces_and_houses_events.csv
﻿run,onset,duration,trial_type,condition,trial
1,0.2,0.5,Houses cue,Houses,1
1,1.7,1.5,Houses,Houses,1
1,5.2,0.5,Faces cue,Faces,2
1,10.4,1.5,Faces,Faces,2
1,13.3,0.5,Faces cue,Faces,3
1,14.8,1.5,Faces,Faces,3
1,24.9,0.5,Houses cue,Houses,4
1,31.4,1.5,Houses,Houses,4
1,33.9,0.5,Houses cue,Houses,5
1,35.4,1.5,Houses,Houses,5
1,40.4,0.5,Faces cue,Faces,6
1,43.6,1.5,Faces,Faces,6
1,46.9,0.5,Houses cue,Houses,7
1,52.0,1.5,Houses,Houses,7
1,56.4,0.5,Faces cue,Faces,8
1,60.3,1.5,Faces,Faces,8
1,62.9,0.5,Faces cue,Faces,9
1,64.4,1.5,Faces,Faces,9
1,67.0,0.5,Houses cue,Houses,10
1,73.4,1.5,Houses,Houses,10
1,78.6,0.5,Faces cue,Faces,11
1,83.6,1.5,Faces,Faces,11
1,87.0,0.5,Houses cue,Houses,12
1,92.9,1.5,Houses,Houses,12
1,96.0,10.0,Rest,Rest,13
1,109.5,0.5,Houses cue,Houses,14
1,112.2,1.5,Houses,Houses,14
1,115.7,0.5,Faces cue,Faces,15
1,117.2,1.5,Faces,Faces,15
1,119.9,0.5,Faces cue,Faces,16
1,121.4,1.5,Faces,Faces,16
1,133.6,0.5,Houses cue,Houses,17
1,138.6,1.5,Houses,Houses,17
1,141.6,0.5,Faces cue,Faces,18
1,148.1,1.5,Faces,Faces,18
1,151.8,0.5,Houses cue,Houses,19
1,153.5,1.5,Houses,Houses,19
1,156.2,0.5,Houses cue,Houses,20
1,157.7,1.5,Houses,Houses,20
1,160.2,0.5,Houses cue,Houses,21
1,161.7,1.5,Houses,Houses,21
1,164.3,0.5,Faces cue,Faces,22
1,170.8,1.5,Faces,Faces,22
1,173.4,0.5,Faces cue,Faces,23
1,174.9,1.5,Faces,Faces,23
1,181.6,0.5,Faces cue,Faces,24
1,186.7,1.5,Faces,Faces,24
1,197.4,0.5,Houses cue,Houses,25
1,200.3,1.5,Houses,Houses,25
2,0.0,0.5,Faces cue,Faces,1
2,1.6,1.5,Faces,Faces,1
2,4.4,0.5,Houses cue,Houses,2
2,8.5,1.5,Houses,Houses,2
2,13.8,0.5,Faces cue,Faces,3
2,17.2,1.5,Faces,Faces,3
2,20.9,0.5,Houses cue,Houses,4
2,24.5,1.5,Houses,Houses,4
2,28.0,0.5,Faces cue,Faces,5
2,33.0,1.5,Faces,Faces,5
2,43.3,0.5,Houses cue,Houses,6
2,47.2,1.5,Houses,Houses,6
2,51.4,0.5,Faces cue,Faces,7
2,56.0,1.5,Faces,Faces,7
2,60.1,0.5,Houses cue,Houses,8
2,62.7,1.5,Houses,Houses,8
2,68.0,0.5,Faces cue,Faces,9
2,74.5,1.5,Faces,Faces,9
2,77.0,0.5,Faces cue,Faces,10
2,78.5,1.5,Faces,Faces,10
2,82.8,0.5,Houses cue,Houses,11
2,89.3,1.5,Houses,Houses,11
2,92.0,0.5,Houses cue,Houses,12
2,93.5,1.5,Houses,Houses,12
2,96.0,10.0,Rest,Rest,13
2,107.4,0.5,Houses cue,Houses,14
2,110.1,1.5,Houses,Houses,14
2,112.7,0.5,Houses cue,Houses,15
2,114.4,1.5,Houses,Houses,15
2,117.3,0.5,Faces cue,Faces,16
2,118.8,1.5,Faces,Faces,16
2,126.5,0.5,Houses cue,Houses,17
2,133.0,1.5,Houses,Houses,17
2,135.7,0.5,Faces cue,Faces,18
2,140.1,1.5,Faces,Faces,18
2,149.9,0.5,Houses cue,Houses,19
2,154.5,1.5,Houses,Houses,19
2,158.3,0.5,Faces cue,Faces,20
2,162.1,1.5,Faces,Faces,20
2,165.3,0.5,Faces cue,Faces,21
2,167.7,1.5,Faces,Faces,21
2,170.3,0.5,Faces cue,Faces,22
2,171.8,1.5,Faces,Faces,22
2,175.5,0.5,Houses cue,Houses,23
2,181.8,1.5,Houses,Houses,23
2,188.9,0.5,Faces cue,Faces,24
2,195.4,1.5,Faces,Faces,24
2,199.8,0.5,Houses cue,Houses,25
2,203.2,1.5,Houses,Houses,25
== Faces_and_houses_run-01_Faces_cue.txt
5.2	0.5	1
13.3	0.5	1
40.4	0.5	1
56.4	0.5	1
62.9	0.5	1
78.6	0.5	1
115.7	0.5	1
119.9	0.5	1
141.6	0.5	1
164.3	0.5	1
173.4	0.5	1
181.6	0.5	1
== Faces_and_houses_run-01_Faces.txt
10.4	1.5	1
14.8	1.5	1
43.6	1.5	1
60.3	1.5	1
64.4	1.5	1
83.6	1.5	1
117.2	1.5	1
121.4	1.5	1
148.1	1.5	1
170.8	1.5	1
174.9	1.5	1
186.7	1.5	1
== Faces_and_houses_run-01_Houses_cue.txt
0.2	0.5	1
24.9	0.5	1
33.9	0.5	1
46.9	0.5	1
67.0	0.5	1
87.0	0.5	1
109.5	0.5	1
133.6	0.5	1
151.8	0.5	1
156.2	0.5	1
160.2	0.5	1
197.4	0.5	1
== Faces_and_houses_run-01_Houses.txt
1.7	1.5	1
31.4	1.5	1
35.4	1.5	1
52.0	1.5	1
73.4	1.5	1
92.9	1.5	1
112.2	1.5	1
138.6	1.5	1
153.5	1.5	1
157.7	1.5	1
161.7	1.5	1
200.3	1.5	1
== Faces_and_houses_run-02_Faces_cue.txt
0.0	0.5	1
13.8	0.5	1
28.0	0.5	1
51.4	0.5	1
68.0	0.5	1
77.0	0.5	1
117.3	0.5	1
135.7	0.5	1
158.3	0.5	1
165.3	0.5	1
170.3	0.5	1
188.9	0.5	1
== Faces_and_houses_run-02_Faces.txt
1.6	1.5	1
17.2	1.5	1
33.0	1.5	1
56.0	1.5	1
74.5	1.5	1
78.5	1.5	1
118.8	1.5	1
140.1	1.5	1
162.1	1.5	1
167.7	1.5	1
171.8	1.5	1
195.4	1.5	1
== Faces_and_houses_run-02_Houses_cue.txt
4.4	0.5	1
20.9	0.5	1
43.3	0.5	1
60.1	0.5	1
82.8	0.5	1
92.0	0.5	1
107.4	0.5	1
112.7	0.5	1
126.5	0.5	1
149.9	0.5	1
175.5	0.5	1
199.8	0.5	1
== Faces_and_houses_run-02_Houses.txt
8.5	1.5	1
24.5	1.5	1
47.2	1.5	1
62.7	1.5	1
89.3	1.5	1
93.5	1.5	1
110.1	1.5	1
114.4	1.5	1
133.0	1.5	1
154.5	1.5	1
181.8	1.5	1
203.2	1.5	1
