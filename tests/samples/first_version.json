{"ranges":[{"low":0,"high":8},{"low":3,"high":3},{"low":-1,"high":1}],"options":{"noise":0.5,"steepness":1,"min_results":2},"suggested":9,"measured":[{"box":0,"results":2,"average":0.75},{"box":2,"results":2,"average":1.5},{"box":1,"results":2,"average":-0.375}],"waiting":[{"id":2,"box":0},{"id":9,"box":2}]}