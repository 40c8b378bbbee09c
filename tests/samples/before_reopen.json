{"ranges":[{"low":0,"high":1}],"options":{"noise":0,"steepness":1,"min_results":1,"look_ahead":false},"suggested":1,"measured":[],"waiting":[]}