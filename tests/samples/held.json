{"ranges":[{"low":0,"high":8}],"options":{"noise":0,"steepness":1,"min_results":1,"look_ahead":true},"suggested":5,"measured":[{"box":0,"results":1,"average":0.25}],"waiting":[{"id":5,"box":5},{"id":2,"box":1},{"id":3,"box":2}],"held":{"first_box":3,"halved":[1,2,3,5],"measured":[{"box":3,"results":1,"average":0.5}]}}