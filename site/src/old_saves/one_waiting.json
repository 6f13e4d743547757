{"pack":[
{"name":"Gale","call":{"start":7,"moves":[{"kind":"rise","semitones":10,"ticks":22},{"kind":"fall","semitones":10,"ticks":31},{"kind":"rise","semitones":5,"ticks":50}]}},
{"name":"Birch","call":{"start":7,"moves":[{"kind":"rise","semitones":12,"ticks":22},{"kind":"fall","semitones":7,"ticks":50},{"kind":"hold","semitones":0,"ticks":40}]}},
{"name":"Yarrow","call":{"start":15,"moves":[{"kind":"rise","semitones":4,"ticks":37},{"kind":"fall","semitones":9,"ticks":37},{"kind":"break_up","semitones":7,"ticks":1},{"kind":"fall","semitones":5,"ticks":37}]}},
{"name":"Sorrel","call":{"start":3,"moves":[{"kind":"rise","semitones":4,"ticks":22},{"kind":"hold","semitones":0,"ticks":31},{"kind":"break_up","semitones":5,"ticks":1},{"kind":"rise","semitones":5,"ticks":50}]}},
{"name":"Hazel","call":{"start":15,"moves":[{"kind":"rise","semitones":4,"ticks":33},{"kind":"fall","semitones":7,"ticks":19},{"kind":"break_up","semitones":5,"ticks":1},{"kind":"rise","semitones":5,"ticks":26},{"kind":"hold","semitones":0,"ticks":33}]}},
{"name":"Alder","call":{"start":10,"moves":[{"kind":"fall","semitones":7,"ticks":53},{"kind":"break_up","semitones":9,"ticks":1},{"kind":"fall","semitones":7,"ticks":26},{"kind":"break_up","semitones":7,"ticks":1},{"kind":"hold","semitones":0,"ticks":26}]}},
{"name":"Dusk","call":{"start":5,"moves":[{"kind":"rise","semitones":12,"ticks":19},{"kind":"break_down","semitones":7,"ticks":1},{"kind":"rise","semitones":7,"ticks":37},{"kind":"break_down","semitones":5,"ticks":1},{"kind":"fall","semitones":9,"ticks":31},{"kind":"hold","semitones":0,"ticks":25}]}}
],
"caller":{"name":"Nettle","call":{"start":17,"moves":[{"kind":"fall","semitones":10,"ticks":34},{"kind":"rise","semitones":12,"ticks":23},{"kind":"break_down","semitones":7,"ticks":1},{"kind":"rise","semitones":5,"ticks":18},{"kind":"break_down","semitones":7,"ticks":1},{"kind":"rise","semitones":7,"ticks":29}]}},
"sent_away":{"name":"Cinder","call":{"start":15,"moves":[{"kind":"rise","semitones":4,"ticks":34},{"kind":"fall","semitones":12,"ticks":18},{"kind":"break_up","semitones":8,"ticks":1},{"kind":"rise","semitones":4,"ticks":18},{"kind":"fall","semitones":12,"ticks":18},{"kind":"hold","semitones":0,"ticks":18}]}},
"ear":{"tries":[{"kind":"break_up","verdict":"caught"},{"kind":"break_up","verdict":"caught"},{"kind":"rise","verdict":"caught"},{"kind":"fall","verdict":"caught"},{"kind":"break_up","verdict":"caught"},{"kind":"rise","verdict":"caught"},{"kind":"fall","verdict":"caught"},{"kind":"break_up","verdict":"caught"},{"kind":"fall","verdict":"caught"},{"kind":"break_up","verdict":"caught"},{"kind":"rise","verdict":"caught"},{"kind":"break_down","verdict":"caught"},{"kind":"rise","verdict":"caught"},{"kind":"break_down","verdict":"caught"},{"kind":"fall","verdict":"caught"},{"kind":"rise","verdict":"flattened"},{"kind":"fall","verdict":"flattened"},{"kind":"break_up","verdict":"flattened"},{"kind":"rise","verdict":"flattened"},{"kind":"fall","verdict":"flattened"}]},
"has_seen_call":false}
