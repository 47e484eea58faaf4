{"board":{"roster":{"doctors":["E. Smith","Bo","E.Smith"],"shifts":[[1,{"doctor":"E. Smith","post":"Day","start":{"wall":30082080,"utc_offset":0},"end":{"wall":30082800,"utc_offset":0}}],[2,{"doctor":"Bo","post":"Day","start":{"wall":30086400,"utc_offset":0},"end":{"wall":30087120,"utc_offset":0}}],[3,{"doctor":"E.Smith","post":"Clinic","start":{"wall":30086400,"utc_offset":0},"end":{"wall":30087120,"utc_offset":0}}],[4,{"doctor":"E. Smith","post":"Day","start":{"wall":30092160,"utc_offset":0},"end":{"wall":30092880,"utc_offset":0}}]],"rest_hours":11,"limits":{},"next_id":5},"wishes":{"offers":[1,2],"arrows":[{"from":2,"to":1},{"from":1,"to":2}]},"accepted":[{"shifts":[1,2]}]},"zone":"UTC","places":[[1,{"x":0,"y":0}],[2,{"x":0,"y":-160}]],"is_example":false,"cancelled":[]}
