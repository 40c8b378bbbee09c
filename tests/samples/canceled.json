{"ranges":[{"low":0,"high":1}],"options":{"noise":0,"steepness":1,"min_results":1,"look_ahead":true},"suggested":3,"measured":[],"waiting":[{"id":1,"box":0}],"held":{"first_box":1,"halved":[0,1,2],"measured":[]},"canceled":[{"id":2,"box":1},{"id":3,"box":2}]}