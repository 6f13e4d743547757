{"pack":[
{"name":"Hazel","call":{"start":15,"moves":[{"kind":"rise","semitones":7,"ticks":44},{"kind":"hold","semitones":0,"ticks":44},{"kind":"fall","semitones":10,"ticks":23}]}},
{"name":"Juniper","call":{"start":22,"moves":[{"kind":"fall","semitones":10,"ticks":42},{"kind":"hold","semitones":0,"ticks":35},{"kind":"fall","semitones":7,"ticks":27}]}},
{"name":"Flint","call":{"start":12,"moves":[{"kind":"rise","semitones":7,"ticks":28},{"kind":"fall","semitones":12,"ticks":20},{"kind":"rise","semitones":8,"ticks":36},{"kind":"hold","semitones":0,"ticks":20}]}},
{"name":"Moss","call":{"start":15,"moves":[{"kind":"fall","semitones":12,"ticks":39},{"kind":"rise","semitones":4,"ticks":39},{"kind":"break_up","semitones":8,"ticks":1},{"kind":"fall","semitones":5,"ticks":26}]}},
{"name":"Onyx","call":{"start":7,"moves":[{"kind":"rise","semitones":10,"ticks":24},{"kind":"fall","semitones":10,"ticks":24},{"kind":"break_up","semitones":5,"ticks":1},{"kind":"rise","semitones":7,"ticks":35},{"kind":"fall","semitones":7,"ticks":24}]}},
{"name":"Rowan","call":{"start":12,"moves":[{"kind":"rise","semitones":10,"ticks":42},{"kind":"break_down","semitones":5,"ticks":1},{"kind":"hold","semitones":0,"ticks":42},{"kind":"break_up","semitones":5,"ticks":1},{"kind":"fall","semitones":10,"ticks":27}]}},
{"name":"Alder","call":{"start":7,"moves":[{"kind":"rise","semitones":5,"ticks":21},{"kind":"break_up","semitones":7,"ticks":1},{"kind":"fall","semitones":4,"ticks":39},{"kind":"break_up","semitones":4,"ticks":1},{"kind":"hold","semitones":0,"ticks":21},{"kind":"fall","semitones":9,"ticks":30}]}}
],
"caller":{"name":"Larch","call":{"start":12,"moves":[{"kind":"rise","semitones":10,"ticks":20},{"kind":"break_down","semitones":5,"ticks":1},{"kind":"fall","semitones":5,"ticks":20},{"kind":"hold","semitones":0,"ticks":27},{"kind":"rise","semitones":7,"ticks":20},{"kind":"fall","semitones":4,"ticks":16}]}},
"ear":{"tries":[{"kind":"break_up","verdict":"caught"},{"kind":"rise","verdict":"caught"},{"kind":"break_up","verdict":"caught"},{"kind":"rise","verdict":"caught"},{"kind":"fall","verdict":"caught"},{"kind":"rise","verdict":"caught"},{"kind":"break_down","verdict":"caught"},{"kind":"break_up","verdict":"caught"},{"kind":"fall","verdict":"caught"},{"kind":"rise","verdict":"caught"},{"kind":"break_up","verdict":"caught"},{"kind":"fall","verdict":"caught"},{"kind":"break_up","verdict":"caught"},{"kind":"fall","verdict":"caught"},{"kind":"rise","verdict":"flattened"},{"kind":"break_down","verdict":"flattened"},{"kind":"fall","verdict":"flattened"},{"kind":"rise","verdict":"flattened"},{"kind":"fall","verdict":"flattened"}]},
"has_seen_call":true}
