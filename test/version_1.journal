rescue journal, version 1
90d12134 {"server":"mirror","address":"http://127.0.0.1:1/old","fields":["title","body"],"issues":[{"id":1,"answers":[{"value":"old 1"},{"value":"old body 1"}]},{"id":2,"answers":[{"value":"old 2"},{"value":"old body 2"}]}]}
ec5a8dfc {"server":"mirror","address":"http://127.0.0.1:1/old","fields":[],"issues":[],"end":{"fields":["title","body"],"answer_count":4}}
15f2db27 {"server":"original","address":"http://127.0.0.1:1/api","fields":["title","body"],"issues":[{"id":1,"answers":[{"value":"new 1"},{"value":"new body 1"}]},{"id":2,"answers":[{"value":"new 2"},{"value":"new body 2"}]}]}
