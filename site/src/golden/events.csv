onset,duration,trial_type,condition,trial
4.1,0.5,Faces cue,Faces,1
6.1,1.5,Faces,Faces,1
11.8,0.5,Houses cue,Houses,2
13.8,1.5,Houses,Houses,2
19.4,0.5,Faces cue,Faces,3
21.4,1.5,Faces,Faces,3
27.1,0.5,Houses cue,Houses,4
29.1,1.5,Houses,Houses,4
34.7,0.5,Faces cue,Faces,5
36.7,1.5,Faces,Faces,5
42.4,0.5,Houses cue,Houses,6
44.4,1.5,Houses,Houses,6
50.0,0.5,Faces cue,Faces,7
52.0,1.5,Faces,Faces,7
57.7,0.5,Houses cue,Houses,8
59.7,1.5,Houses,Houses,8
65.3,0.5,Faces cue,Faces,9
67.3,1.5,Faces,Faces,9
73.0,0.5,Houses cue,Houses,10
75.0,1.5,Houses,Houses,10
80.6,0.5,Faces cue,Faces,11
82.6,1.5,Faces,Faces,11
88.3,0.5,Houses cue,Houses,12
90.3,1.5,Houses,Houses,12
96.0,10.0,Rest,Rest,13
110.1,0.5,Faces cue,Faces,14
112.1,1.5,Faces,Faces,14
117.8,0.5,Houses cue,Houses,15
119.8,1.5,Houses,Houses,15
125.4,0.5,Faces cue,Faces,16
127.4,1.5,Faces,Faces,16
133.1,0.5,Houses cue,Houses,17
135.1,1.5,Houses,Houses,17
140.7,0.5,Faces cue,Faces,18
142.7,1.5,Faces,Faces,18
148.4,0.5,Houses cue,Houses,19
150.4,1.5,Houses,Houses,19
156.0,0.5,Faces cue,Faces,20
158.0,1.5,Faces,Faces,20
163.7,0.5,Houses cue,Houses,21
165.7,1.5,Houses,Houses,21
171.3,0.5,Faces cue,Faces,22
173.3,1.5,Faces,Faces,22
179.0,0.5,Houses cue,Houses,23
181.0,1.5,Houses,Houses,23
186.6,0.5,Faces cue,Faces,24
188.6,1.5,Faces,Faces,24
194.3,0.5,Houses cue,Houses,25
196.3,1.5,Houses,Houses,25
