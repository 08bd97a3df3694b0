{"id":"1","time":"2024-03-04T09:00:00Z","author":"ann","text":"VPN won't connect from home"}
{"id":"2","time":"2024-03-04T09:01:00Z","author":"bob","text":"PRN-12 is jammed"}
{"id":"3","time":"2024-03-04T09:02:00Z","author":"raj","text":"on it"}
{"id":"4","time":"2024-03-04T09:03:00Z","author":"eve","text":"cake in the kitchen!"}
{"id":"5","time":"2024-03-04T09:04:00Z","author":"raj","text":"try the new client","mentions":["ann"]}
{"id":"6","time":"2024-03-04T09:05:00Z","author":"bob","text":"save me some","reply_to":"4"}
{"id":"7","time":"2024-03-04T09:12:00Z","author":"raj","text":"printer 12 had a torn page in it","reactions":[{"emoji":"✅","by":["bob"]}]}
{"id":"8","time":"2024-03-04T09:15:00Z","author":"ann","text":"works now, thanks"}
{"id":"9","time":"2024-03-05T08:30:00Z","author":"ann","text":"spoke too soon, it's down again"}
