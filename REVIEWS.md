# Reviews

## 2027-01-08, of 741fdc9

I played the built page in Chromium, by mouse and by touch: a whole night, a lesson, calling wolves back across a reload and with two tabs, double clicks, a held Enter, a line drawn too high, full storage and a save cut short. None of that showed a bug. I also ran the review's code on 800 wolves' calls and 400 pups' from the page's own composer, with moves resized, hurried, levelled, left out, reversed or drawn as another kind. The counts below are from those runs, and each example was seen on the page. I didn't listen to the sound.

A point is (seconds, semitones above the bottom of the sky). Strokes run straight from point to point, and each example starts with an empty record.

### Bugs, worst first

**1. Get one move's size wrong, and a move that you drew exactly is called reversed.**

- Input: the call starts at 5, rises 12 in 2.4 s, breaks up 5 and falls 10 in 1.92 s. Draw (0.08, 5), (2.48, 17), lift, and draw (2.52, 22), (4.44, 2). Only the fall is wrong, at twice its depth.
- Right answer: the break is ticked, with "You drew 5 semitones", and the record has no miss. It was drawn at just its size and time, and nothing in the line goes the wrong way.
- What it did: the break gets "Reversed: you went down 5 semitones", and shape is 26. The record takes a cross, and the page says "Lately you’ve reversed upward breaks, so each new wolf sings at least two."

A move that's too small does it too.

- Input: the call starts at 12, rises 10, falls 5 and rises 5, each in 0.88 s, and holds 1.68 s. Draw (0.08, 12), (0.96, 17), (1.84, 12), (2.72, 17), (4.4, 17). Only the first rise is wrong, at half its height.
- Right answer: nothing is reversed or added, and the last three moves are ticked as drawn.
- What it did: the first rise gets "Reversed: you went down 5 semitones", the fall gets "Reversed: you went up 3 semitones", and it says "You added something before the call’s first move." Shape is 6, the record takes two crosses, and new wolves drill falls.

Of 3,141 lines with one move doubled, 26 had another move marked as a miss, and 5 did with one halved. With every size and length off by up to half, 33 of 4,732 had a false miss. Off by up to a fifth, none of 4,800 did.

**2. A rise or fall that you never drew is ticked, if you draw a break in its place.**

- Input: the call starts at 10, rises 9 in 1.92 s, breaks down 4 and rises 7 in 2.4 s. Draw three strokes: (0.08, 10), (2, 19), then (2.04, 15), (3.24, 15), then (3.28, 22), (4.44, 22). In place of the last rise, that's dead level, a lift of the pen, and dead level again.
- Right answer: "Jumped: you drew a break", with no tick, as the page says of this mistake in other calls. Rises and breaks are different moves in the brief, and the opposite mistake is never meant to be ticked. README.md judges a slide by its two ends so that a swoop inside it isn't named, but here there's no slide at all.
- What it did: it ticks the rise, with "You drew 7 semitones in 2.4 s". The review names no fault, the record takes a tick, and the wolf joins with 80, 100 and 100.
- The same mistake in that call's first rise is a miss instead. Draw (0.08, 10), (1.04, 10), then (1.08, 19), (2, 19), then (2.04, 15), (4.44, 22). The line goes up all 9 semitones, but gets "Flattened: you drew little or none of it" and an addition, and new wolves drill rises.

Of 2,223 wolves' slides drawn like that, 1,189 were ticked, 630 jumped, 379 flattened and 25 reversed. A pup's middle slide, which is what a lesson counts, was ticked 89 times in 200.

### For the owner to decide

README.md names or allows each of these.

- **Should part of a steady slide be ticked as a hold?** The call starts at 3, rises 7 in 1.52 s, holds 1.52 s and falls 5 in 1.28 s. The line (0.08, 8), (1.6, 15), (4.4, 4) never pauses, but gets a tick and "You held for 0.8 s", for a stretch that drops 3 semitones. With a hold drawn as a rise of 4, 61 of 609 were ticked.
- **Should a break that the wolf never sang go unnamed?** The call starts at 19, falls 12 in 1.28 s, rises 5 in 2.08 s and falls 9 in 0.88 s. Draw (0.08, 19), (0.72, 13), then (0.76, 18), (1.36, 12), (3.44, 17), (4.32, 8). That breaks up 5 in the middle of a fall, but every move is ticked and the wolf joins.
- **Should two misses get a good move blamed?** For bug 2's call, flatten both rises: (0.08, 10), (2, 10), then (2.04, 6), (4.44, 6). The exact break is called flattened, and the first rise reversed. A good move was blamed in 24 of 321 such lines. Someone who flattens rises is given two in every call, so this falls on them most.
- **Should a pen that lands 0.64 s late cost a good move?** The call starts at 12, rises 7 in 1.08 s, breaks down 4, rises 4 in 1.64 s and falls 7 in 1.64 s. Draw (0.08, 12), (0.96, 19), then (1.6, 15), (2.92, 19), (4.24, 12). The first rise, drawn at its full size, is called flattened, and is then drilled.
- **Should "clearly different" cover a copy in straight strokes?** Moss, in the pack, starts at 7, rises 12 in 2.4 s, breaks down 4 and rises 4 in 1.32 s. A later wolf starts at 5, rises 5 in 2.08 s, breaks up 7 and rises 5 in 2.08 s. Moss's call, as (0.08, 7), (2.36, 19), then (2.4, 15), (3.64, 19), gets 74 for shape and "The shape is there", though its break goes the other way. It only loses on timing. Of 16,800 such copies at several lengths, 317 got over 50 for shape, and none won.
- **Should the page say that it couldn't read a save?** With the save cut short, it shows an empty pack and no message. The old text is kept in the browser, as `night.unread`.
