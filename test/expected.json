{
"summary":{"listed":7,"complete":3,"patched":2,"lost":2},
"fields":["title","body"],
"lost_fields":[
{"id":8,"field":"body","fault":"HTTP 500"}
],
"lost_records":[
{"gap":{"position":4,"count":1,"previous_id":4,"next_id":7},"mirror_candidates":[5]}
],
"unread_fields":[],
"references_checked":4,
"broken_references":[
{"from":1,"field":"body","to":5,"problem":"perhaps_lost"},
{"from":1,"field":"body","to":8,"problem":"lost"},
{"from":1,"field":"body","to":99,"problem":"not_listed"}
],
"issues":[
{"position":0,"id":1,"is_id_inferred":false,"status":"complete","fields":{"title":{"source":"original","value":"Crash on start"},"body":{"source":"original","value":"See #2, #5, #8 and #99."}}},
{"position":1,"id":2,"is_id_inferred":false,"status":"patched","fields":{"title":{"source":"original","value":""},"body":{"source":"mirror","value":"old"}}},
{"position":2,"id":3,"is_id_inferred":true,"status":"patched","fields":{"title":{"source":"mirror","value":"old"},"body":{"source":"mirror","value":"old"}}},
{"position":3,"id":4,"is_id_inferred":false,"status":"complete","fields":{"title":{"source":"original","value":null}}},
{"position":4,"id":null,"is_id_inferred":false,"status":"lost","fields":{}},
{"position":5,"id":7,"is_id_inferred":false,"status":"complete","fields":{"title":{"source":"original","value":"title 7"},"body":{"source":"original","value":"body 7"}}},
{"position":6,"id":8,"is_id_inferred":false,"status":"lost","fields":{"title":{"source":"original","value":"title 8"},"body":{"source":"lost","fault":"HTTP 500"}}}
]
}
