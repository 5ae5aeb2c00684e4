{"aviary":{"book":{"birds":[
{"generation":0,"food":"millet","heard":[],"song":[
  {"sound":{"shape":"chirp","pitch":300,"length":200},"origin":"invented"},
  {"sound":{"shape":"rise","pitch":3300,"length":200},"origin":"invented"},
  {"sound":{"shape":"trill","pitch":300,"length":200},"origin":"invented"}]},
{"generation":1,"food":"husks","heard":[[0,29]],"song":[
  {"sound":{"shape":"chirp","pitch":381,"length":213},"origin":{"learned":{"bird":0,"slot":0}}},
  {"sound":{"shape":"rise","pitch":3172,"length":201},"origin":{"learned":{"bird":0,"slot":1}}},
  {"sound":{"shape":"trill","pitch":334,"length":192},"origin":{"learned":{"bird":0,"slot":2}}}]},
{"generation":1,"food":"millet","heard":[[0,72]],"song":[
  {"sound":{"shape":"chirp","pitch":316,"length":203},"origin":{"learned":{"bird":0,"slot":0}}},
  {"sound":{"shape":"rise","pitch":3255,"length":201},"origin":{"learned":{"bird":0,"slot":1}}},
  {"sound":{"shape":"rise","pitch":289,"length":194},"origin":{"learned":{"bird":0,"slot":2}}}]},
{"generation":2,"food":"husks","heard":[[0,29],[1,89],[2,75]],"song":[
  {"sound":{"shape":"chirp","pitch":305,"length":203},"origin":{"learned":{"bird":2,"slot":0}}},
  {"sound":{"shape":"rise","pitch":3043,"length":201},"origin":{"learned":{"bird":1,"slot":1}}},
  {"sound":{"shape":"trill","pitch":395,"length":185},"origin":{"learned":{"bird":1,"slot":2}}}]},
{"generation":2,"food":"millet","heard":[[0,72],[1,52],[2,90]],"song":[
  {"sound":{"shape":"fall","pitch":325,"length":198},"origin":{"learned":{"bird":2,"slot":0}}},
  {"sound":{"shape":"rise","pitch":3192,"length":213},"origin":{"learned":{"bird":2,"slot":1}}},
  {"sound":{"shape":"trill","pitch":358,"length":193},"origin":{"learned":{"bird":0,"slot":2}}}]},
{"generation":3,"food":"husks","heard":[[1,89],[2,75],[3,56],[4,17]],"song":[
  {"sound":{"shape":"chirp","pitch":352,"length":192},"origin":{"learned":{"bird":2,"slot":0}}},
  {"sound":{"shape":"trill","pitch":399,"length":189},"origin":{"learned":{"bird":1,"slot":2}}},
  {"sound":{"shape":"rise","pitch":3081,"length":201},"origin":{"learned":{"bird":1,"slot":1}}}]},
{"generation":3,"food":"millet","heard":[[1,52],[2,90],[3,57],[4,76]],"song":[
  {"sound":{"shape":"chirp","pitch":320,"length":202},"origin":{"learned":{"bird":2,"slot":0}}},
  {"sound":{"shape":"rise","pitch":3204,"length":218},"origin":{"learned":{"bird":2,"slot":1}}},
  {"sound":{"shape":"trill","pitch":362,"length":196},"origin":{"learned":{"bird":4,"slot":2}}}]}]},
"elders":[{"id":3,"perch":4,"is_hushed":false},{"id":4,"perch":9,"is_hushed":true},{"id":5,"perch":1,"is_hushed":false},{"id":6,"perch":5,"is_hushed":false}],
"chicks":[{"perch":2,"food":"husks"},{"perch":6,"food":"millet"}],"seed":7}}
