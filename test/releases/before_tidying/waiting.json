{"id":"0668a13e0a3a68bd48cd82d36c82dd3e","reference":"job","customer":"ann","received_at":"2027-03-01T09:00:00.145Z","status":"waiting","revision":1,"drawings":[{"name":"a","thickness":2.000,"limits":{"tolerance":0.100,"sheet":{"thickness":2.000,"min_hole_spacing":4.000,"min_flange_width":8.000},"trim":true},"repairs":{"moves":[{"segment":2,"from":{"x":100.000,"y":49.950},"to":{"x":100.000,"y":50.000}}],"duplicates":[5],"trims":[{"segment":1,"from":{"x":40.000,"y":0.000},"to":{"x":70.000,"y":0.000}},{"segment":6,"from":{"x":20.000,"y":-3.000},"to":{"x":20.000,"y":0.000}},{"segment":6,"from":{"x":20.000,"y":50.000},"to":{"x":20.000,"y":53.000}},{"segment":7,"from":{"x":60.000,"y":25.000},"to":{"x":60.050,"y":25.000}}],"rounded":1,"approved":false},"errors":[{"code":"speck","message":"The cut is no longer than the tolerance and has a loose end, so it was trimmed.","at":{"x":60.000,"y":25.000},"segments":[7]}],"parts":[{"status":"good","cut_length":300.000,"errors":[],"outline":[{"segment":0,"from":{"x":0.000,"y":0.000},"to":{"x":70.000,"y":0.000}},{"segment":1,"from":{"x":70.000,"y":0.000},"to":{"x":100.000,"y":0.000}},{"segment":2,"from":{"x":100.000,"y":0.000},"to":{"x":100.000,"y":50.000}},{"segment":3,"from":{"x":100.000,"y":50.000},"to":{"x":0.000,"y":50.000}},{"segment":4,"from":{"x":0.000,"y":50.000},"to":{"x":0.000,"y":0.000}}],"holes":[],"bends":[[{"segment":6,"from":{"x":20.000,"y":0.000},"to":{"x":20.000,"y":50.000}}]]}],"segments":[{"kind":"cut","from":{"x":0.000,"y":0.000},"to":{"x":70.000,"y":0.000},"status":"used","part":0},{"kind":"cut","from":{"x":40.000,"y":0.000},"to":{"x":100.000,"y":0.000},"status":"used","part":0},{"kind":"cut","from":{"x":100.000,"y":0.000},"to":{"x":100.000,"y":49.950},"status":"used","part":0},{"kind":"cut","from":{"x":100.000,"y":50.000},"to":{"x":0.000,"y":50.000},"status":"used","part":0},{"kind":"cut","from":{"x":0.000,"y":50.000},"to":{"x":0.000,"y":0.000},"status":"used","part":0},{"kind":"cut","from":{"x":0.000,"y":0.000},"to":{"x":0.000,"y":50.000},"status":"duplicate","duplicate_of":4},{"kind":"bend","from":{"x":20.000,"y":-3.000},"to":{"x":20.000,"y":53.000},"status":"used","part":0},{"kind":"cut","from":{"x":60.000,"y":25.000},"to":{"x":60.050,"y":25.000},"status":"faulty","error":0}]}]}