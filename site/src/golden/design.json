{"title":"Faces and houses","conditions":[{"id":0,"name":"Faces","subject":"faces","steps":[{"kind":"cue","length":5,"wait":0},{"kind":"picture","length":15,"wait":15}]},{"id":1,"name":"Houses","subject":"houses","steps":[{"kind":"cue","length":5,"wait":0},{"kind":"picture","length":15,"wait":15}]},{"id":7,"name":"Rest","subject":"shapes","steps":[{"kind":"rest","length":100,"wait":0}]}],"run":{"length":2100,"trials":[{"id":1,"condition":0,"start":41,"steps":[{"kind":"cue","length":5,"wait":0},{"kind":"picture","length":15,"wait":15}],"is_locked":false},{"id":2,"condition":1,"start":118,"steps":[{"kind":"cue","length":5,"wait":0},{"kind":"picture","length":15,"wait":15}],"is_locked":false},{"id":3,"condition":0,"start":194,"steps":[{"kind":"cue","length":5,"wait":0},{"kind":"picture","length":15,"wait":15}],"is_locked":false},{"id":4,"condition":1,"start":271,"steps":[{"kind":"cue","length":5,"wait":0},{"kind":"picture","length":15,"wait":15}],"is_locked":false},{"id":5,"condition":0,"start":347,"steps":[{"kind":"cue","length":5,"wait":0},{"kind":"picture","length":15,"wait":15}],"is_locked":false},{"id":6,"condition":1,"start":424,"steps":[{"kind":"cue","length":5,"wait":0},{"kind":"picture","length":15,"wait":15}],"is_locked":false},{"id":7,"condition":0,"start":500,"steps":[{"kind":"cue","length":5,"wait":0},{"kind":"picture","length":15,"wait":15}],"is_locked":false},{"id":8,"condition":1,"start":577,"steps":[{"kind":"cue","length":5,"wait":0},{"kind":"picture","length":15,"wait":15}],"is_locked":false},{"id":9,"condition":0,"start":653,"steps":[{"kind":"cue","length":5,"wait":0},{"kind":"picture","length":15,"wait":15}],"is_locked":false},{"id":10,"condition":1,"start":730,"steps":[{"kind":"cue","length":5,"wait":0},{"kind":"picture","length":15,"wait":15}],"is_locked":false},{"id":11,"condition":0,"start":806,"steps":[{"kind":"cue","length":5,"wait":0},{"kind":"picture","length":15,"wait":15}],"is_locked":false},{"id":12,"condition":1,"start":883,"steps":[{"kind":"cue","length":5,"wait":0},{"kind":"picture","length":15,"wait":15}],"is_locked":false},{"id":13,"condition":7,"start":960,"steps":[{"kind":"rest","length":100,"wait":0}],"is_locked":true},{"id":14,"condition":0,"start":1101,"steps":[{"kind":"cue","length":5,"wait":0},{"kind":"picture","length":15,"wait":15}],"is_locked":false},{"id":15,"condition":1,"start":1178,"steps":[{"kind":"cue","length":5,"wait":0},{"kind":"picture","length":15,"wait":15}],"is_locked":false},{"id":16,"condition":0,"start":1254,"steps":[{"kind":"cue","length":5,"wait":0},{"kind":"picture","length":15,"wait":15}],"is_locked":false},{"id":17,"condition":1,"start":1331,"steps":[{"kind":"cue","length":5,"wait":0},{"kind":"picture","length":15,"wait":15}],"is_locked":false},{"id":18,"condition":0,"start":1407,"steps":[{"kind":"cue","length":5,"wait":0},{"kind":"picture","length":15,"wait":15}],"is_locked":false},{"id":19,"condition":1,"start":1484,"steps":[{"kind":"cue","length":5,"wait":0},{"kind":"picture","length":15,"wait":15}],"is_locked":false},{"id":20,"condition":0,"start":1560,"steps":[{"kind":"cue","length":5,"wait":0},{"kind":"picture","length":15,"wait":15}],"is_locked":false},{"id":21,"condition":1,"start":1637,"steps":[{"kind":"cue","length":5,"wait":0},{"kind":"picture","length":15,"wait":15}],"is_locked":false},{"id":22,"condition":0,"start":1713,"steps":[{"kind":"cue","length":5,"wait":0},{"kind":"picture","length":15,"wait":15}],"is_locked":false},{"id":23,"condition":1,"start":1790,"steps":[{"kind":"cue","length":5,"wait":0},{"kind":"picture","length":15,"wait":15}],"is_locked":false},{"id":24,"condition":0,"start":1866,"steps":[{"kind":"cue","length":5,"wait":0},{"kind":"picture","length":15,"wait":15}],"is_locked":false},{"id":25,"condition":1,"start":1943,"steps":[{"kind":"cue","length":5,"wait":0},{"kind":"picture","length":15,"wait":15}],"is_locked":false}]},"comparisons":[{"these":[{"condition":0,"kind":"picture"}],"those":[{"condition":1,"kind":"picture"}]},{"these":[{"condition":0,"kind":"picture"},{"condition":1,"kind":"picture"}],"those":[]}],"scanner":{"interval":20,"has_drift":true},"limits":{"gaps":{"low":10,"high":120},"waits":{"low":10,"high":60},"varies_waits":true,"most_in_a_row":3,"ending":80}}