{"pack":[
{"name":"Willow","call":{"start":5,"moves":[{"kind":"rise","semitones":10,"ticks":41},{"kind":"hold","semitones":0,"ticks":27},{"kind":"fall","semitones":5,"ticks":41}]}},
{"name":"Flint","call":{"start":7,"moves":[{"kind":"rise","semitones":12,"ticks":32},{"kind":"fall","semitones":4,"ticks":32},{"kind":"rise","semitones":7,"ticks":51}]}},
{"name":"Umber","call":{"start":19,"moves":[{"kind":"hold","semitones":0,"ticks":20},{"kind":"break_down","semitones":9,"ticks":1},{"kind":"rise","semitones":5,"ticks":41},{"kind":"fall","semitones":8,"ticks":41}]}},
{"name":"Alder","call":{"start":17,"moves":[{"kind":"rise","semitones":5,"ticks":26},{"kind":"fall","semitones":10,"ticks":21},{"kind":"hold","semitones":0,"ticks":30},{"kind":"fall","semitones":5,"ticks":30}]}},
{"name":"Sorrel","call":{"start":12,"moves":[{"kind":"fall","semitones":5,"ticks":26},{"kind":"break_up","semitones":8,"ticks":1},{"kind":"hold","semitones":0,"ticks":33},{"kind":"fall","semitones":12,"ticks":19},{"kind":"rise","semitones":4,"ticks":33}]}},
{"name":"Ember","call":{"start":3,"moves":[{"kind":"rise","semitones":9,"ticks":28},{"kind":"break_up","semitones":5,"ticks":1},{"kind":"fall","semitones":10,"ticks":20},{"kind":"hold","semitones":0,"ticks":28},{"kind":"rise","semitones":10,"ticks":28}]}},
{"name":"Yarrow","call":{"start":7,"moves":[{"kind":"rise","semitones":10,"ticks":16},{"kind":"break_down","semitones":7,"ticks":1},{"kind":"fall","semitones":7,"ticks":16},{"kind":"rise","semitones":4,"ticks":24},{"kind":"hold","semitones":0,"ticks":28},{"kind":"rise","semitones":5,"ticks":24}]}},
{"name":"Rowan","call":{"start":7,"moves":[{"kind":"rise","semitones":8,"ticks":17},{"kind":"break_down","semitones":5,"ticks":1},{"kind":"fall","semitones":7,"ticks":17},{"kind":"rise","semitones":4,"ticks":27},{"kind":"fall","semitones":4,"ticks":22},{"kind":"rise","semitones":12,"ticks":22}]}}
],
"ear":{"tries":[{"kind":"break_down","verdict":"caught"},{"kind":"fall","verdict":"caught"},{"kind":"break_up","verdict":"caught"},{"kind":"fall","verdict":"caught"},{"kind":"break_up","verdict":"caught"},{"kind":"fall","verdict":"caught"},{"kind":"rise","verdict":"caught"},{"kind":"break_down","verdict":"caught"},{"kind":"fall","verdict":"caught"},{"kind":"rise","verdict":"caught"},{"kind":"rise","verdict":"caught"},{"kind":"rise","verdict":"reversed"},{"kind":"break_down","verdict":"reversed"},{"kind":"fall","verdict":"reversed"},{"kind":"rise","verdict":"reversed"},{"kind":"fall","verdict":"reversed"},{"kind":"rise","verdict":"reversed"}]},
"has_seen_call":true}
