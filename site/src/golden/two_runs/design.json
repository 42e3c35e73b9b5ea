{"stet_version":2,"title":"Faces and houses","conditions":[{"id":0,"name":"Faces","subject":"faces","steps":[{"kind":"cue","length":5,"wait":0},{"kind":"picture","length":15,"wait":15}]},{"id":1,"name":"Houses","subject":"houses","steps":[{"kind":"cue","length":5,"wait":0},{"kind":"picture","length":15,"wait":15}]},{"id":7,"name":"Rest","subject":"shapes","steps":[{"kind":"rest","length":100,"wait":0}]}],"runs":[{"length":2100,"trials":[{"id":25,"condition":1,"start":2,"steps":[{"kind":"cue","length":5,"wait":0},{"kind":"picture","length":15,"wait":10}],"is_locked":false},{"id":5,"condition":0,"start":52,"steps":[{"kind":"cue","length":5,"wait":0},{"kind":"picture","length":15,"wait":47}],"is_locked":false},{"id":18,"condition":0,"start":133,"steps":[{"kind":"cue","length":5,"wait":0},{"kind":"picture","length":15,"wait":10}],"is_locked":false},{"id":12,"condition":1,"start":249,"steps":[{"kind":"cue","length":5,"wait":0},{"kind":"picture","length":15,"wait":60}],"is_locked":false},{"id":21,"condition":1,"start":339,"steps":[{"kind":"cue","length":5,"wait":0},{"kind":"picture","length":15,"wait":10}],"is_locked":false},{"id":3,"condition":0,"start":404,"steps":[{"kind":"cue","length":5,"wait":0},{"kind":"picture","length":15,"wait":27}],"is_locked":false},{"id":4,"condition":1,"start":469,"steps":[{"kind":"cue","length":5,"wait":0},{"kind":"picture","length":15,"wait":46}],"is_locked":false},{"id":20,"condition":0,"start":564,"steps":[{"kind":"cue","length":5,"wait":0},{"kind":"picture","length":15,"wait":34}],"is_locked":false},{"id":16,"condition":0,"start":629,"steps":[{"kind":"cue","length":5,"wait":0},{"kind":"picture","length":15,"wait":10}],"is_locked":false},{"id":8,"condition":1,"start":670,"steps":[{"kind":"cue","length":5,"wait":0},{"kind":"picture","length":15,"wait":59}],"is_locked":false},{"id":24,"condition":0,"start":786,"steps":[{"kind":"cue","length":5,"wait":0},{"kind":"picture","length":15,"wait":45}],"is_locked":false},{"id":10,"condition":1,"start":870,"steps":[{"kind":"cue","length":5,"wait":0},{"kind":"picture","length":15,"wait":54}],"is_locked":false},{"id":13,"condition":7,"start":960,"steps":[{"kind":"rest","length":100,"wait":0}],"is_locked":true},{"id":17,"condition":1,"start":1095,"steps":[{"kind":"cue","length":5,"wait":0},{"kind":"picture","length":15,"wait":22}],"is_locked":false},{"id":1,"condition":0,"start":1157,"steps":[{"kind":"cue","length":5,"wait":0},{"kind":"picture","length":15,"wait":10}],"is_locked":false},{"id":9,"condition":0,"start":1199,"steps":[{"kind":"cue","length":5,"wait":0},{"kind":"picture","length":15,"wait":10}],"is_locked":false},{"id":2,"condition":1,"start":1336,"steps":[{"kind":"cue","length":5,"wait":0},{"kind":"picture","length":15,"wait":45}],"is_locked":false},{"id":11,"condition":0,"start":1416,"steps":[{"kind":"cue","length":5,"wait":0},{"kind":"picture","length":15,"wait":60}],"is_locked":false},{"id":15,"condition":1,"start":1518,"steps":[{"kind":"cue","length":5,"wait":0},{"kind":"picture","length":15,"wait":12}],"is_locked":false},{"id":23,"condition":1,"start":1562,"steps":[{"kind":"cue","length":5,"wait":0},{"kind":"picture","length":15,"wait":10}],"is_locked":false},{"id":6,"condition":1,"start":1602,"steps":[{"kind":"cue","length":5,"wait":0},{"kind":"picture","length":15,"wait":10}],"is_locked":false},{"id":14,"condition":0,"start":1643,"steps":[{"kind":"cue","length":5,"wait":0},{"kind":"picture","length":15,"wait":60}],"is_locked":false},{"id":22,"condition":0,"start":1734,"steps":[{"kind":"cue","length":5,"wait":0},{"kind":"picture","length":15,"wait":10}],"is_locked":false},{"id":7,"condition":0,"start":1816,"steps":[{"kind":"cue","length":5,"wait":0},{"kind":"picture","length":15,"wait":46}],"is_locked":false},{"id":19,"condition":1,"start":1974,"steps":[{"kind":"cue","length":5,"wait":0},{"kind":"picture","length":15,"wait":24}],"is_locked":false}]},{"length":2200,"trials":[{"id":14,"condition":0,"start":0,"steps":[{"kind":"cue","length":5,"wait":0},{"kind":"picture","length":15,"wait":11}],"is_locked":false},{"id":17,"condition":1,"start":44,"steps":[{"kind":"cue","length":5,"wait":0},{"kind":"picture","length":15,"wait":36}],"is_locked":false},{"id":9,"condition":0,"start":138,"steps":[{"kind":"cue","length":5,"wait":0},{"kind":"picture","length":15,"wait":29}],"is_locked":false},{"id":25,"condition":1,"start":209,"steps":[{"kind":"cue","length":5,"wait":0},{"kind":"picture","length":15,"wait":31}],"is_locked":false},{"id":18,"condition":0,"start":280,"steps":[{"kind":"cue","length":5,"wait":0},{"kind":"picture","length":15,"wait":45}],"is_locked":false},{"id":21,"condition":1,"start":433,"steps":[{"kind":"cue","length":5,"wait":0},{"kind":"picture","length":15,"wait":34}],"is_locked":false},{"id":1,"condition":0,"start":514,"steps":[{"kind":"cue","length":5,"wait":0},{"kind":"picture","length":15,"wait":41}],"is_locked":false},{"id":8,"condition":1,"start":601,"steps":[{"kind":"cue","length":5,"wait":0},{"kind":"picture","length":15,"wait":21}],"is_locked":false},{"id":20,"condition":0,"start":680,"steps":[{"kind":"cue","length":5,"wait":0},{"kind":"picture","length":15,"wait":60}],"is_locked":false},{"id":22,"condition":0,"start":770,"steps":[{"kind":"cue","length":5,"wait":0},{"kind":"picture","length":15,"wait":10}],"is_locked":false},{"id":6,"condition":1,"start":828,"steps":[{"kind":"cue","length":5,"wait":0},{"kind":"picture","length":15,"wait":60}],"is_locked":false},{"id":15,"condition":1,"start":920,"steps":[{"kind":"cue","length":5,"wait":0},{"kind":"picture","length":15,"wait":10}],"is_locked":false},{"id":13,"condition":7,"start":960,"steps":[{"kind":"rest","length":100,"wait":0}],"is_locked":true},{"id":4,"condition":1,"start":1074,"steps":[{"kind":"cue","length":5,"wait":0},{"kind":"picture","length":15,"wait":22}],"is_locked":false},{"id":23,"condition":1,"start":1127,"steps":[{"kind":"cue","length":5,"wait":0},{"kind":"picture","length":15,"wait":12}],"is_locked":false},{"id":3,"condition":0,"start":1173,"steps":[{"kind":"cue","length":5,"wait":0},{"kind":"picture","length":15,"wait":10}],"is_locked":false},{"id":10,"condition":1,"start":1265,"steps":[{"kind":"cue","length":5,"wait":0},{"kind":"picture","length":15,"wait":60}],"is_locked":false},{"id":7,"condition":0,"start":1357,"steps":[{"kind":"cue","length":5,"wait":0},{"kind":"picture","length":15,"wait":39}],"is_locked":false},{"id":19,"condition":1,"start":1499,"steps":[{"kind":"cue","length":5,"wait":0},{"kind":"picture","length":15,"wait":41}],"is_locked":false},{"id":11,"condition":0,"start":1583,"steps":[{"kind":"cue","length":5,"wait":0},{"kind":"picture","length":15,"wait":33}],"is_locked":false},{"id":16,"condition":0,"start":1653,"steps":[{"kind":"cue","length":5,"wait":0},{"kind":"picture","length":15,"wait":19}],"is_locked":false},{"id":5,"condition":0,"start":1703,"steps":[{"kind":"cue","length":5,"wait":0},{"kind":"picture","length":15,"wait":10}],"is_locked":false},{"id":2,"condition":1,"start":1755,"steps":[{"kind":"cue","length":5,"wait":0},{"kind":"picture","length":15,"wait":58}],"is_locked":false},{"id":24,"condition":0,"start":1889,"steps":[{"kind":"cue","length":5,"wait":0},{"kind":"picture","length":15,"wait":60}],"is_locked":false},{"id":12,"condition":1,"start":1998,"steps":[{"kind":"cue","length":5,"wait":0},{"kind":"picture","length":15,"wait":29}],"is_locked":false}]}],"comparisons":[{"these":[{"condition":0,"kind":"picture"}],"those":[{"condition":1,"kind":"picture"}]},{"these":[{"condition":0,"kind":"picture"},{"condition":1,"kind":"picture"}],"those":[]}],"scanner":{"interval":15,"has_drift":true},"limits":{"gaps":{"low":10,"high":120},"waits":{"low":10,"high":60},"varies_waits":true,"most_in_a_row":3,"ending":80}}