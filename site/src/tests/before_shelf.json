{"aviary":{"book":{"birds":[
{"generation":0,"food":"millet","heard":[],"song":[{"sound":{"shape":"chirp","pitch":2800,"length":90},"origin":"invented"},{"sound":{"shape":"chirp","pitch":2400,"length":90},"origin":"invented"},{"sound":{"shape":"rise","pitch":2100,"length":200},"origin":"invented"},{"sound":{"shape":"trill","pitch":2800,"length":300},"origin":"invented"},{"sound":{"shape":"whistle","pitch":3100,"length":160},"origin":"invented"},{"sound":{"shape":"fall","pitch":2200,"length":260},"origin":"invented"}]},
{"generation":1,"food":"millet","heard":[[0,29]],"song":[{"sound":{"shape":"chirp","pitch":2756,"length":93},"origin":{"learned":{"bird":0,"slot":0}}},{"sound":{"shape":"chirp","pitch":2344,"length":92},"origin":{"learned":{"bird":0,"slot":1}}},{"sound":{"shape":"rise","pitch":2049,"length":195},"origin":{"learned":{"bird":0,"slot":2}}},{"sound":{"shape":"trill","pitch":2730,"length":288},"origin":{"learned":{"bird":0,"slot":3}}},{"sound":{"shape":"whistle","pitch":3075,"length":152},"origin":{"learned":{"bird":0,"slot":4}}},{"sound":{"shape":"fall","pitch":2142,"length":243},"origin":{"learned":{"bird":0,"slot":5}}}]},
{"generation":1,"food":"millet","heard":[[0,72]],"song":[{"sound":{"shape":"chirp","pitch":2727,"length":99},"origin":{"learned":{"bird":0,"slot":0}}},{"sound":{"shape":"chirp","pitch":2357,"length":92},"origin":{"learned":{"bird":0,"slot":1}}},{"sound":{"shape":"rise","pitch":2015,"length":201},"origin":{"learned":{"bird":0,"slot":2}}},{"sound":{"shape":"trill","pitch":2704,"length":290},"origin":{"learned":{"bird":0,"slot":3}}},{"sound":{"shape":"whistle","pitch":3059,"length":159},"origin":{"learned":{"bird":0,"slot":4}}},{"sound":{"shape":"fall","pitch":2162,"length":253},"origin":{"learned":{"bird":0,"slot":5}}}]},
{"generation":1,"food":"millet","heard":[[0,72]],"song":[{"sound":{"shape":"chirp","pitch":2713,"length":93},"origin":{"learned":{"bird":0,"slot":0}}},{"sound":{"shape":"chirp","pitch":2297,"length":87},"origin":{"learned":{"bird":0,"slot":1}}},{"sound":{"shape":"rise","pitch":2045,"length":199},"origin":{"learned":{"bird":0,"slot":2}}},{"sound":{"shape":"trill","pitch":2748,"length":286},"origin":{"learned":{"bird":0,"slot":3}}},{"sound":{"shape":"whistle","pitch":3025,"length":173},"origin":{"learned":{"bird":0,"slot":4}}},{"sound":{"shape":"fall","pitch":2142,"length":262},"origin":{"learned":{"bird":0,"slot":5}}}]},
{"generation":1,"food":"millet","heard":[[0,31]],"song":[{"sound":{"shape":"chirp","pitch":2748,"length":111},"origin":{"learned":{"bird":0,"slot":0}}},{"sound":{"shape":"chirp","pitch":2327,"length":102},"origin":{"learned":{"bird":0,"slot":1}}},{"sound":{"shape":"rise","pitch":2025,"length":212},"origin":{"learned":{"bird":0,"slot":2}}},{"sound":{"shape":"trill","pitch":2731,"length":289},"origin":{"learned":{"bird":0,"slot":3}}},{"sound":{"shape":"whistle","pitch":3033,"length":158},"origin":{"learned":{"bird":0,"slot":4}}},{"sound":{"shape":"fall","pitch":2158,"length":245},"origin":{"learned":{"bird":0,"slot":5}}}]},
{"generation":2,"food":"millet","heard":[[0,29],[1,89],[2,75]],"song":[{"sound":{"shape":"chirp","pitch":2702,"length":95},"origin":{"learned":{"bird":2,"slot":0}}},{"sound":{"shape":"chirp","pitch":2313,"length":102},"origin":{"learned":{"bird":2,"slot":1}}},{"sound":{"shape":"rise","pitch":1979,"length":202},"origin":{"learned":{"bird":1,"slot":2}}},{"sound":{"shape":"trill","pitch":2646,"length":288},"origin":{"learned":{"bird":1,"slot":3}}},{"sound":{"shape":"fall","pitch":2101,"length":237},"origin":{"learned":{"bird":1,"slot":5}}},{"sound":{"shape":"whistle","pitch":2981,"length":151},"origin":{"learned":{"bird":1,"slot":4}}}]},
{"generation":2,"food":"millet","heard":[[0,72],[1,52],[2,90]],"song":[{"sound":{"shape":"chirp","pitch":2730,"length":91},"origin":{"learned":{"bird":0,"slot":0}}},{"sound":{"shape":"chirp","pitch":2369,"length":88},"origin":{"learned":{"bird":0,"slot":1}}},{"sound":{"shape":"rise","pitch":1971,"length":190},"origin":{"learned":{"bird":2,"slot":2}}},{"sound":{"shape":"trill","pitch":2635,"length":280},"origin":{"learned":{"bird":2,"slot":3}}},{"sound":{"shape":"fall","pitch":3031,"length":149},"origin":{"learned":{"bird":2,"slot":4}}},{"sound":{"shape":"fall","pitch":2134,"length":244},"origin":{"learned":{"bird":2,"slot":5}}}]},
{"generation":2,"food":"millet","heard":[[0,72],[3,90],[4,55]],"song":[{"sound":{"shape":"chirp","pitch":2787,"length":87},"origin":{"learned":{"bird":0,"slot":0}}},{"sound":{"shape":"chirp","pitch":2362,"length":97},"origin":{"learned":{"bird":0,"slot":1}}},{"sound":{"shape":"rise","pitch":1965,"length":204},"origin":{"learned":{"bird":3,"slot":2}}},{"sound":{"shape":"trill","pitch":2734,"length":274},"origin":{"learned":{"bird":3,"slot":3}}},{"sound":{"shape":"whistle","pitch":2956,"length":174},"origin":{"learned":{"bird":3,"slot":4}}},{"sound":{"shape":"fall","pitch":2119,"length":232},"origin":{"learned":{"bird":4,"slot":5}}}]},
{"generation":2,"food":"millet","heard":[[0,31],[3,76],[4,89]],"song":[{"sound":{"shape":"chirp","pitch":2682,"length":94},"origin":{"learned":{"bird":4,"slot":0}}},{"sound":{"shape":"chirp","pitch":2283,"length":117},"origin":{"learned":{"bird":4,"slot":1}}},{"sound":{"shape":"rise","pitch":1958,"length":197},"origin":{"learned":{"bird":4,"slot":2}}},{"sound":{"shape":"trill","pitch":2649,"length":296},"origin":{"learned":{"bird":4,"slot":3}}},{"sound":{"shape":"whistle","pitch":2977,"length":167},"origin":{"learned":{"bird":3,"slot":4}}},{"sound":{"shape":"fall","pitch":2042,"length":260},"origin":{"learned":{"bird":3,"slot":5}}}]},
{"generation":3,"food":"millet","heard":[[1,89],[2,75],[5,56],[6,17]],"song":[{"sound":{"shape":"chirp","pitch":2688,"length":107},"origin":{"learned":{"bird":2,"slot":0}}},{"sound":{"shape":"chirp","pitch":2319,"length":95},"origin":{"learned":{"bird":2,"slot":1}}},{"sound":{"shape":"rise","pitch":1984,"length":195},"origin":{"learned":{"bird":1,"slot":2}}},{"sound":{"shape":"rise","pitch":2654,"length":272},"origin":{"learned":{"bird":1,"slot":3}}},{"sound":{"shape":"whistle","pitch":3043,"length":153},"origin":{"learned":{"bird":1,"slot":4}}},{"sound":{"shape":"whistle","pitch":2957,"length":154},"origin":{"learned":{"bird":5,"slot":5}}}]},
{"generation":3,"food":"millet","heard":[[1,52],[2,90],[5,57],[6,76]],"song":[{"sound":{"shape":"chirp","pitch":2641,"length":99},"origin":{"learned":{"bird":5,"slot":0}}},{"sound":{"shape":"chirp","pitch":2311,"length":92},"origin":{"learned":{"bird":2,"slot":1}}},{"sound":{"shape":"rise","pitch":1921,"length":199},"origin":{"learned":{"bird":2,"slot":2}}},{"sound":{"shape":"trill","pitch":2675,"length":279},"origin":{"learned":{"bird":2,"slot":3}}},{"sound":{"shape":"fall","pitch":2991,"length":145},"origin":{"learned":{"bird":6,"slot":4}}},{"sound":{"shape":"fall","pitch":2034,"length":237},"origin":{"learned":{"bird":6,"slot":5}}}]},
{"generation":3,"food":"millet","heard":[[3,90],[4,55],[7,73],[8,57]],"song":[{"sound":{"shape":"chirp","pitch":2620,"length":101},"origin":{"learned":{"bird":8,"slot":0}}},{"sound":{"shape":"chirp","pitch":2290,"length":84},"origin":{"learned":{"bird":7,"slot":1}}},{"sound":{"shape":"rise","pitch":1924,"length":200},"origin":{"learned":{"bird":7,"slot":2}}},{"sound":{"shape":"trill","pitch":2686,"length":286},"origin":{"learned":{"bird":3,"slot":3}}},{"sound":{"shape":"whistle","pitch":2980,"length":168},"origin":{"learned":{"bird":3,"slot":4}}},{"sound":{"shape":"fall","pitch":2097,"length":266},"origin":{"learned":{"bird":3,"slot":5}}}]},
{"generation":3,"food":"millet","heard":[[3,76],[4,89],[7,11],[8,57]],"song":[{"sound":{"shape":"chirp","pitch":2638,"length":87},"origin":{"learned":{"bird":3,"slot":0}}},{"sound":{"shape":"chirp","pitch":2278,"length":76},"origin":{"learned":{"bird":3,"slot":1}}},{"sound":{"shape":"rise","pitch":1980,"length":216},"origin":{"learned":{"bird":4,"slot":2}}},{"sound":{"shape":"whistle","pitch":2654,"length":296},"origin":{"learned":{"bird":4,"slot":3}}},{"sound":{"shape":"whistle","pitch":3001,"length":153},"origin":{"learned":{"bird":4,"slot":4}}},{"sound":{"shape":"fall","pitch":2011,"length":260},"origin":{"learned":{"bird":8,"slot":5}}}]},
{"generation":4,"food":"grubs","heard":[[5,56],[6,17],[10,75]],"song":[{"sound":{"shape":"chirp","pitch":2602,"length":85},"origin":{"learned":{"bird":10,"slot":0}}},{"sound":{"shape":"chirp","pitch":2308,"length":85},"origin":{"learned":{"bird":10,"slot":1}}},{"sound":{"shape":"rise","pitch":1909,"length":198},"origin":{"learned":{"bird":10,"slot":2}}},{"sound":{"shape":"trill","pitch":2679,"length":272},"origin":{"learned":{"bird":10,"slot":3}}},{"sound":{"shape":"fall","pitch":2066,"length":241},"origin":{"learned":{"bird":5,"slot":4}}},{"sound":{"shape":"whistle","pitch":2974,"length":160},"origin":{"learned":{"bird":5,"slot":5}}}]},
{"generation":4,"food":"grubs","heard":[[5,57],[6,76],[10,90]],"song":[{"sound":{"shape":"chirp","pitch":2683,"length":83},"origin":{"learned":{"bird":5,"slot":0}}},{"sound":{"shape":"chirp","pitch":2349,"length":87},"origin":{"learned":{"bird":6,"slot":1}}},{"sound":{"shape":"rise","pitch":1955,"length":196},"origin":{"learned":{"bird":6,"slot":2}}},{"sound":{"shape":"trill","pitch":2687,"length":283},"origin":{"learned":{"bird":10,"slot":3}}},{"sound":{"shape":"fall","pitch":2966,"length":152},"origin":{"learned":{"bird":10,"slot":4}}},{"sound":{"shape":"fall","pitch":2014,"length":231},"origin":{"learned":{"bird":10,"slot":5}}}]},
{"generation":4,"food":"grubs","heard":[[7,73],[8,57],[11,90],[12,55]],"song":[{"sound":{"shape":"chirp","pitch":2718,"length":87},"origin":{"learned":{"bird":8,"slot":0}}},{"sound":{"shape":"rise","pitch":2082,"length":196},"origin":"invented"},{"sound":{"shape":"chirp","pitch":2284,"length":102},"origin":{"learned":{"bird":11,"slot":1}}},{"sound":{"shape":"rise","pitch":1911,"length":205},"origin":{"learned":{"bird":11,"slot":2}}},{"sound":{"shape":"trill","pitch":2710,"length":293},"origin":{"learned":{"bird":11,"slot":3}}},{"sound":{"shape":"whistle","pitch":2969,"length":176},"origin":{"learned":{"bird":7,"slot":4}}},{"sound":{"shape":"fall","pitch":2135,"length":238},"origin":{"learned":{"bird":7,"slot":5}}}]},
{"generation":4,"food":"grubs","heard":[[7,11],[8,57],[11,76],[12,89]],"song":[{"sound":{"shape":"chirp","pitch":2653,"length":86},"origin":{"learned":{"bird":12,"slot":0}}},{"sound":{"shape":"chirp","pitch":2282,"length":80},"origin":{"learned":{"bird":12,"slot":1}}},{"sound":{"shape":"rise","pitch":1971,"length":232},"origin":{"learned":{"bird":12,"slot":2}}},{"sound":{"shape":"trill","pitch":2667,"length":271},"origin":{"learned":{"bird":11,"slot":3}}},{"sound":{"shape":"whistle","pitch":2979,"length":163},"origin":{"learned":{"bird":11,"slot":4}}},{"sound":{"shape":"fall","pitch":2009,"length":245},"origin":{"learned":{"bird":8,"slot":5}}}]},
{"generation":4,"food":"grubs","heard":[[6,32],[7,27],[10,26],[11,26]],"song":[{"sound":{"shape":"chirp","pitch":2659,"length":87},"origin":{"learned":{"bird":10,"slot":0}}},{"sound":{"shape":"chirp","pitch":2360,"length":91},"origin":{"learned":{"bird":7,"slot":1}}},{"sound":{"shape":"rise","pitch":1957,"length":199},"origin":{"learned":{"bird":7,"slot":2}}},{"sound":{"shape":"trill","pitch":2619,"length":294},"origin":{"learned":{"bird":6,"slot":3}}},{"sound":{"shape":"whistle","pitch":2551,"length":187},"origin":"invented"},{"sound":{"shape":"fall","pitch":2996,"length":148},"origin":{"learned":{"bird":6,"slot":4}}},{"sound":{"shape":"fall","pitch":2109,"length":262},"origin":{"learned":{"bird":11,"slot":5}}}]}]},
"elders":[{"id":9,"perch":1,"is_hushed":true},{"id":10,"perch":5,"is_hushed":false},{"id":11,"perch":15,"is_hushed":false},{"id":12,"perch":18,"is_hushed":false},{"id":13,"perch":22,"is_hushed":true},{"id":14,"perch":9,"is_hushed":false},{"id":15,"perch":12,"is_hushed":false},{"id":16,"perch":14,"is_hushed":false},{"id":17,"perch":20,"is_hushed":false}],
"chicks":[{"perch":2,"food":"grubs"},{"perch":6,"food":"grubs"},{"perch":16,"food":"grubs"},{"perch":19,"food":"grubs"},{"perch":21,"food":"grubs"}],"seed":7}}
