{"board":{"roster":{"doctors":["Ann","Bo","Cy","Di"],"shifts":[[1,{"doctor":"Ann","post":"Day","start":{"wall":30082080,"utc_offset":0},"end":{"wall":30082800,"utc_offset":0}}],[2,{"doctor":"Bo","post":"Day","start":{"wall":30086400,"utc_offset":0},"end":{"wall":30087120,"utc_offset":0}}],[3,{"doctor":"Cy","post":"Day","start":{"wall":30089280,"utc_offset":0},"end":{"wall":30090000,"utc_offset":0}}],[4,{"doctor":"Ann","post":"Day","start":{"wall":30090720,"utc_offset":0},"end":{"wall":30091440,"utc_offset":0}}],[5,{"doctor":"Di","post":"Day","start":{"wall":30106560,"utc_offset":0},"end":{"wall":30107280,"utc_offset":0}}],[6,{"doctor":"Ann","post":"Day","start":{"wall":30087840,"utc_offset":0},"end":{"wall":30088560,"utc_offset":0}}],[7,{"doctor":"Ann","post":"Day","start":{"wall":30093600,"utc_offset":0},"end":{"wall":30094320,"utc_offset":0}}],[8,{"doctor":"Ann","post":"Day","start":{"wall":30095040,"utc_offset":0},"end":{"wall":30095760,"utc_offset":0}}]],"rest_hours":11,"limits":{"week_hours":48,"long_shift":{"hours":12,"rest_hours":12},"in_a_row":3},"next_id":9},"wishes":{"offers":[1,2,3,4,5],"arrows":[{"from":1,"to":2},{"from":2,"to":3},{"from":3,"to":1},{"from":4,"to":5},{"from":5,"to":4}]},"accepted":[{"shifts":[4,5]}]},"zone":"UTC","places":[[1,{"x":0,"y":0}],[2,{"x":0,"y":-160}],[3,{"x":-280,"y":-80}],[4,{"x":-373,"y":-240}],[5,{"x":-23,"y":-360}]],"is_example":false,"cancelled":[{"arrow":{"from":1,"to":2},"given":{"doctor":"Ann","post":"Day","start":{"wall":30082080,"utc_offset":0},"end":{"wall":30082800,"utc_offset":0}},"received":{"doctor":"Ann","post":"Day","start":{"wall":30086400,"utc_offset":0},"end":{"wall":30087120,"utc_offset":0}}},{"arrow":{"from":2,"to":3},"given":{"doctor":"Bo","post":"Day","start":{"wall":30086400,"utc_offset":0},"end":{"wall":30087120,"utc_offset":0}},"received":{"doctor":"Bo","post":"Day","start":{"wall":30089280,"utc_offset":0},"end":{"wall":30090000,"utc_offset":0}}},{"arrow":{"from":3,"to":1},"given":{"doctor":"Cy","post":"Day","start":{"wall":30089280,"utc_offset":0},"end":{"wall":30090000,"utc_offset":0}},"received":{"doctor":"Cy","post":"Day","start":{"wall":30082080,"utc_offset":0},"end":{"wall":30082800,"utc_offset":0}}}]}
