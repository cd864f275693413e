{"id":"0668a13e0a3a688aee67df61949b3ae8","reference":"third","customer":"ann","received_at":"2027-03-01T09:00:00.145Z","status":"decided","revision":1,"decision":{"estimator":"ed","decided_at":"2027-03-01T09:00:00.160Z","accepted_parts":1,"accepted_cut_length":317.901},"drawings":[{"name":"notched","thickness":2.000,"limits":{"tolerance":0.100,"sheet":{"thickness":2.000,"min_hole_spacing":4.000,"min_flange_width":8.000}},"repairs":{"moves":[],"duplicates":[],"approved":false},"errors":[],"parts":[{"status":"accepted","cut_length":317.901,"errors":[],"outline":[{"segment":0,"from":{"x":0.000,"y":0.000},"to":{"x":4.000,"y":0.000}},{"segment":1,"from":{"x":4.000,"y":0.000},"to":{"x":5.000,"y":9.900}},{"segment":2,"from":{"x":5.000,"y":9.900},"to":{"x":6.000,"y":0.000}},{"segment":3,"from":{"x":6.000,"y":0.000},"to":{"x":100.000,"y":0.000}},{"segment":4,"from":{"x":100.000,"y":0.000},"to":{"x":100.000,"y":50.000}},{"segment":5,"from":{"x":100.000,"y":50.000},"to":{"x":0.000,"y":50.000}},{"segment":6,"from":{"x":0.000,"y":50.000},"to":{"x":0.000,"y":0.000}}],"holes":[],"bends":[[{"segment":7,"from":{"x":0.000,"y":10.000},"to":{"x":100.000,"y":10.000}}]]}],"segments":[{"kind":"cut","from":{"x":0.000,"y":0.000},"to":{"x":4.000,"y":0.000},"status":"used","part":0},{"kind":"cut","from":{"x":4.000,"y":0.000},"to":{"x":5.000,"y":9.900},"status":"used","part":0},{"kind":"cut","from":{"x":5.000,"y":9.900},"to":{"x":6.000,"y":0.000},"status":"used","part":0},{"kind":"cut","from":{"x":6.000,"y":0.000},"to":{"x":100.000,"y":0.000},"status":"used","part":0},{"kind":"cut","from":{"x":100.000,"y":0.000},"to":{"x":100.000,"y":50.000},"status":"used","part":0},{"kind":"cut","from":{"x":100.000,"y":50.000},"to":{"x":0.000,"y":50.000},"status":"used","part":0},{"kind":"cut","from":{"x":0.000,"y":50.000},"to":{"x":0.000,"y":0.000},"status":"used","part":0},{"kind":"bend","from":{"x":0.000,"y":10.000},"to":{"x":100.000,"y":10.000},"status":"used","part":0}]},{"name":"mitered","thickness":2.000,"limits":{"tolerance":0.100,"sheet":{"thickness":2.000,"min_hole_spacing":4.000,"min_flange_width":8.000}},"repairs":{"moves":[],"duplicates":[],"approved":false},"errors":[],"parts":[{"status":"declined","cut_length":288.284,"errors":[],"outline":[{"segment":0,"from":{"x":10.000,"y":0.000},"to":{"x":90.000,"y":0.000}},{"segment":1,"from":{"x":90.000,"y":0.000},"to":{"x":100.000,"y":10.000}},{"segment":2,"from":{"x":100.000,"y":10.000},"to":{"x":100.000,"y":50.000}},{"segment":3,"from":{"x":100.000,"y":50.000},"to":{"x":0.000,"y":50.000}},{"segment":4,"from":{"x":0.000,"y":50.000},"to":{"x":0.000,"y":10.000}},{"segment":5,"from":{"x":0.000,"y":10.000},"to":{"x":10.000,"y":0.000}}],"holes":[],"bends":[[{"segment":6,"from":{"x":0.000,"y":10.000},"to":{"x":100.000,"y":10.000}}]]}],"segments":[{"kind":"cut","from":{"x":10.000,"y":0.000},"to":{"x":90.000,"y":0.000},"status":"used","part":0},{"kind":"cut","from":{"x":90.000,"y":0.000},"to":{"x":100.000,"y":10.000},"status":"used","part":0},{"kind":"cut","from":{"x":100.000,"y":10.000},"to":{"x":100.000,"y":50.000},"status":"used","part":0},{"kind":"cut","from":{"x":100.000,"y":50.000},"to":{"x":0.000,"y":50.000},"status":"used","part":0},{"kind":"cut","from":{"x":0.000,"y":50.000},"to":{"x":0.000,"y":10.000},"status":"used","part":0},{"kind":"cut","from":{"x":0.000,"y":10.000},"to":{"x":10.000,"y":0.000},"status":"used","part":0},{"kind":"bend","from":{"x":0.000,"y":10.000},"to":{"x":100.000,"y":10.000},"status":"used","part":0}]}]}