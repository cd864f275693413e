{"id":"0668a13e0a3a688aee67df61949b3ae8","reference":"job","customer":"ann","received_at":"2027-03-01T09:00:00.145Z","status":"decided","revision":1,"decision":{"estimator":"ed","decided_at":"2027-03-01T09:00:00.160Z","accepted_parts":1,"accepted_cut_length":1876.000},"drawings":[{"name":"a","thickness":2.000,"limits":{"tolerance":0.100,"sheet":{"thickness":2.000,"min_hole_spacing":4.000,"min_flange_width":8.000},"trim":false},"repairs":{"moves":[],"duplicates":[],"trims":[],"rounded":0,"approved":false},"errors":[],"parts":[{"status":"accepted","cut_length":1876.000,"errors":[],"outline":[{"segment":0,"from":{"x":0.000,"y":0.000},"to":{"x":400.000,"y":0.000}},{"segment":1,"from":{"x":400.000,"y":0.000},"to":{"x":400.000,"y":100.000}},{"segment":2,"from":{"x":400.000,"y":100.000},"to":{"x":0.000,"y":100.000}},{"segment":3,"from":{"x":0.000,"y":100.000},"to":{"x":0.000,"y":0.000}}],"holes":[[{"segment":4,"from":{"x":4.000,"y":40.000},"to":{"x":198.000,"y":40.000}},{"segment":5,"from":{"x":198.000,"y":40.000},"to":{"x":198.000,"y":65.000}},{"segment":6,"from":{"x":198.000,"y":65.000},"to":{"x":4.000,"y":65.000}},{"segment":7,"from":{"x":4.000,"y":65.000},"to":{"x":4.000,"y":40.000}}],[{"segment":8,"from":{"x":202.000,"y":40.000},"to":{"x":396.000,"y":40.000}},{"segment":9,"from":{"x":396.000,"y":40.000},"to":{"x":396.000,"y":65.000}},{"segment":10,"from":{"x":396.000,"y":65.000},"to":{"x":202.000,"y":65.000}},{"segment":11,"from":{"x":202.000,"y":65.000},"to":{"x":202.000,"y":40.000}}]],"bends":[[{"segment":12,"from":{"x":0.000,"y":50.000},"to":{"x":4.000,"y":50.000}}],[{"segment":13,"from":{"x":198.000,"y":54.000},"to":{"x":202.000,"y":54.000}}],[{"segment":14,"from":{"x":396.000,"y":50.000},"to":{"x":400.000,"y":50.000}}]]}],"segments":[{"kind":"cut","from":{"x":0.000,"y":0.000},"to":{"x":400.000,"y":0.000},"status":"used","part":0},{"kind":"cut","from":{"x":400.000,"y":0.000},"to":{"x":400.000,"y":100.000},"status":"used","part":0},{"kind":"cut","from":{"x":400.000,"y":100.000},"to":{"x":0.000,"y":100.000},"status":"used","part":0},{"kind":"cut","from":{"x":0.000,"y":100.000},"to":{"x":0.000,"y":0.000},"status":"used","part":0},{"kind":"cut","from":{"x":4.000,"y":40.000},"to":{"x":198.000,"y":40.000},"status":"used","part":0},{"kind":"cut","from":{"x":198.000,"y":40.000},"to":{"x":198.000,"y":65.000},"status":"used","part":0},{"kind":"cut","from":{"x":198.000,"y":65.000},"to":{"x":4.000,"y":65.000},"status":"used","part":0},{"kind":"cut","from":{"x":4.000,"y":65.000},"to":{"x":4.000,"y":40.000},"status":"used","part":0},{"kind":"cut","from":{"x":202.000,"y":40.000},"to":{"x":396.000,"y":40.000},"status":"used","part":0},{"kind":"cut","from":{"x":396.000,"y":40.000},"to":{"x":396.000,"y":65.000},"status":"used","part":0},{"kind":"cut","from":{"x":396.000,"y":65.000},"to":{"x":202.000,"y":65.000},"status":"used","part":0},{"kind":"cut","from":{"x":202.000,"y":65.000},"to":{"x":202.000,"y":40.000},"status":"used","part":0},{"kind":"bend","from":{"x":0.000,"y":50.000},"to":{"x":4.000,"y":50.000},"status":"used","part":0},{"kind":"bend","from":{"x":198.000,"y":54.000},"to":{"x":202.000,"y":54.000},"status":"used","part":0},{"kind":"bend","from":{"x":396.000,"y":50.000},"to":{"x":400.000,"y":50.000},"status":"used","part":0}]}]}