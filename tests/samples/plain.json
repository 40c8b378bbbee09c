{"ranges":[{"low":0,"high":8}],"options":{"noise":0,"steepness":1,"min_results":1,"look_ahead":false},"suggested":3,"measured":[{"box":0,"results":1,"average":0.25},{"box":2,"results":1,"average":0.5}],"waiting":[{"id":2,"box":1}]}