{"id":"0668a13e0a55c08671a7ef1be5f03d16","reference":"job","customer":"ann","received_at":"2027-03-01T09:00:00.152Z","status":"decided","revision":1,"decision":{"estimator":"ed","decided_at":"2027-03-01T09:00:00.160Z","accepted_parts":1,"accepted_cut_length":8600.000},"drawings":[{"name":"a","thickness":2.000,"limits":{"tolerance":0.100,"sheet":{"thickness":2.000,"min_hole_spacing":4.000,"min_flange_width":8.000},"trim":false},"repairs":{"moves":[],"duplicates":[],"trims":[],"rounded":0,"approved":false},"errors":[],"parts":[{"status":"accepted","cut_length":8600.000,"errors":[],"outline":[{"segment":0,"from":{"x":0.000,"y":0.000},"to":{"x":2000.000,"y":0.000}},{"segment":1,"from":{"x":2000.000,"y":0.000},"to":{"x":2000.000,"y":200.000}},{"segment":2,"from":{"x":2000.000,"y":200.000},"to":{"x":0.000,"y":200.000}},{"segment":3,"from":{"x":0.000,"y":200.000},"to":{"x":0.000,"y":0.000}}],"holes":[[{"segment":4,"from":{"x":10.000,"y":40.000},"to":{"x":1990.000,"y":40.000}},{"segment":5,"from":{"x":1990.000,"y":40.000},"to":{"x":1990.000,"y":160.000}},{"segment":6,"from":{"x":1990.000,"y":160.000},"to":{"x":10.000,"y":160.000}},{"segment":7,"from":{"x":10.000,"y":160.000},"to":{"x":10.000,"y":40.000}}]],"bends":[[{"segment":8,"from":{"x":0.000,"y":100.000},"to":{"x":10.000,"y":100.000}}],[{"segment":9,"from":{"x":1990.000,"y":100.000},"to":{"x":2000.000,"y":100.000}}],[{"segment":10,"from":{"x":0.000,"y":91.000},"to":{"x":10.000,"y":91.090}}],[{"segment":11,"from":{"x":1990.000,"y":108.910},"to":{"x":2000.000,"y":109.000}}],[{"segment":12,"from":{"x":0.000,"y":109.000},"to":{"x":10.000,"y":108.910}}],[{"segment":13,"from":{"x":1990.000,"y":91.090},"to":{"x":2000.000,"y":91.000}}]]}],"segments":[{"kind":"cut","from":{"x":0.000,"y":0.000},"to":{"x":2000.000,"y":0.000},"status":"used","part":0},{"kind":"cut","from":{"x":2000.000,"y":0.000},"to":{"x":2000.000,"y":200.000},"status":"used","part":0},{"kind":"cut","from":{"x":2000.000,"y":200.000},"to":{"x":0.000,"y":200.000},"status":"used","part":0},{"kind":"cut","from":{"x":0.000,"y":200.000},"to":{"x":0.000,"y":0.000},"status":"used","part":0},{"kind":"cut","from":{"x":10.000,"y":40.000},"to":{"x":1990.000,"y":40.000},"status":"used","part":0},{"kind":"cut","from":{"x":1990.000,"y":40.000},"to":{"x":1990.000,"y":160.000},"status":"used","part":0},{"kind":"cut","from":{"x":1990.000,"y":160.000},"to":{"x":10.000,"y":160.000},"status":"used","part":0},{"kind":"cut","from":{"x":10.000,"y":160.000},"to":{"x":10.000,"y":40.000},"status":"used","part":0},{"kind":"bend","from":{"x":0.000,"y":100.000},"to":{"x":10.000,"y":100.000},"status":"used","part":0},{"kind":"bend","from":{"x":1990.000,"y":100.000},"to":{"x":2000.000,"y":100.000},"status":"used","part":0},{"kind":"bend","from":{"x":0.000,"y":91.000},"to":{"x":10.000,"y":91.090},"status":"used","part":0},{"kind":"bend","from":{"x":1990.000,"y":108.910},"to":{"x":2000.000,"y":109.000},"status":"used","part":0},{"kind":"bend","from":{"x":0.000,"y":109.000},"to":{"x":10.000,"y":108.910},"status":"used","part":0},{"kind":"bend","from":{"x":1990.000,"y":91.090},"to":{"x":2000.000,"y":91.000},"status":"used","part":0}]}]}