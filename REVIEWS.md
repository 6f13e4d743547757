# Reviews

The five bugs below have since been fixed. README.md gives what's left as limits.

## 2027-01-08, of 741fdc9

I played the built page in Chromium, by mouse and by touch: a whole night, a lesson, calling wolves back across a reload and with two tabs, double clicks, a held Enter, a line drawn too high, full storage and a save cut short. None of that showed a bug. I also ran the review's code on 800 wolves' calls and 400 pups' from the page's own composer, with moves resized, hurried, levelled, left out, reversed or drawn as another kind. The counts below are from those runs, and each example was seen on the page. I didn't listen to the sound.

A point is (seconds, semitones above the bottom of the sky). Strokes run straight from point to point, and each example starts with an empty record.

### Bugs, worst first

**1. Get one move's size wrong, and a move that you drew exactly is called reversed.**

- Input: the call starts at 5, rises 12 in 2.4 s, breaks up 5 and falls 10 in 1.92 s. Draw (0.08, 5), (2.48, 17), lift, and draw (2.52, 22), (4.44, 2). Only the fall is wrong, at twice its depth.
- Right answer: the break is ticked, with "You drew 5 semitones", and the record has no miss. It was drawn at just its size and time, and nothing in the line goes the wrong way.
- What it did: the break gets "Reversed: you went down 5 semitones", and shape is 26. The record takes a cross, and the page says "Lately you’ve reversed upward breaks, so each new wolf sings at least two."

A move that's too small does it too.

- Input: the call starts at 12, rises 10, falls 5 and rises 5, each in 0.88 s, and holds 1.68 s. Draw (0.08, 12), (0.96, 17), (1.84, 12), (2.72, 17), (4.4, 17). Only the first rise is wrong, at half its height.
- Right answer: nothing is reversed or added, and the last three moves are ticked as drawn.
- What it did: the first rise gets "Reversed: you went down 5 semitones", the fall gets "Reversed: you went up 3 semitones", and it says "You added something before the call’s first move." Shape is 6, the record takes two crosses, and new wolves drill falls.

Of 3,141 lines with one move doubled, 26 had another move marked as a miss, and 5 did with one halved. With every size and length off by up to half, 33 of 4,732 had a false miss. Off by up to a fifth, none of 4,800 did.

**2. A rise or fall that you never drew is ticked, if you draw a break in its place.**

- Input: the call starts at 10, rises 9 in 1.92 s, breaks down 4 and rises 7 in 2.4 s. Draw three strokes: (0.08, 10), (2, 19), then (2.04, 15), (3.24, 15), then (3.28, 22), (4.44, 22). In place of the last rise, that's dead level, a lift of the pen, and dead level again.
- Right answer: "Jumped: you drew a break", with no tick, as the page says of this mistake in other calls. Rises and breaks are different moves in the brief, and the opposite mistake is never meant to be ticked. README.md judges a slide by its two ends so that a swoop inside it isn't named, but here there's no slide at all.
- What it did: it ticks the rise, with "You drew 7 semitones in 2.4 s". The review names no fault, the record takes a tick, and the wolf joins with 80, 100 and 100.
- The same mistake in that call's first rise is a miss instead. Draw (0.08, 10), (1.04, 10), then (1.08, 19), (2, 19), then (2.04, 15), (4.44, 22). The line goes up all 9 semitones, but gets "Flattened: you drew little or none of it" and an addition, and new wolves drill rises.

Of 2,223 wolves' slides drawn like that, 1,189 were ticked, 630 jumped, 379 flattened and 25 reversed. A pup's middle slide, which is what a lesson counts, was ticked 89 times in 200.

### For the owner to decide

README.md names or allows each of these.

- **Should part of a steady slide be ticked as a hold?** The call starts at 3, rises 7 in 1.52 s, holds 1.52 s and falls 5 in 1.28 s. The line (0.08, 8), (1.6, 15), (4.4, 4) never pauses, but gets a tick and "You held for 0.8 s", for a stretch that drops 3 semitones. With a hold drawn as a rise of 4, 61 of 609 were ticked.
- **Should a break that the wolf never sang go unnamed?** The call starts at 19, falls 12 in 1.28 s, rises 5 in 2.08 s and falls 9 in 0.88 s. Draw (0.08, 19), (0.72, 13), then (0.76, 18), (1.36, 12), (3.44, 17), (4.32, 8). That breaks up 5 in the middle of a fall, but every move is ticked and the wolf joins.
- **Should two misses get a good move blamed?** For bug 2's call, flatten both rises: (0.08, 10), (2, 10), then (2.04, 6), (4.44, 6). The exact break is called flattened, and the first rise reversed. A good move was blamed in 24 of 321 such lines. Someone who flattens rises is given two in every call, so this falls on them most.
- **Should a pen that lands 0.64 s late cost a good move?** The call starts at 12, rises 7 in 1.08 s, breaks down 4, rises 4 in 1.64 s and falls 7 in 1.64 s. Draw (0.08, 12), (0.96, 19), then (1.6, 15), (2.92, 19), (4.24, 12). The first rise, drawn at its full size, is called flattened, and is then drilled.
- **Should "clearly different" cover a copy in straight strokes?** Moss, in the pack, starts at 7, rises 12 in 2.4 s, breaks down 4 and rises 4 in 1.32 s. A later wolf starts at 5, rises 5 in 2.08 s, breaks up 7 and rises 5 in 2.08 s. Moss's call, as (0.08, 7), (2.36, 19), then (2.4, 15), (3.64, 19), gets 74 for shape and "The shape is there", though its break goes the other way. It only loses on timing. Of 16,800 such copies at several lengths, 317 got over 50 for shape, and none won.
- **Should the page say that it couldn't read a save?** With the save cut short, it shows an empty pack and no message. The old text is kept in the browser, as `night.unread`.

## 2027-01-08, a second review, of d5cdb96

No code has changed since the review above, so its findings stand, and I looked elsewhere. On the built page in Chromium I tried a whole lesson by the keys, keys pressed in the middle of a stroke or in a dialog, Undo and Clear, drawing over a line, drawing from right to left, turning a phone between strokes, and windows from 320 to 1536 wide. I measured the live sound while cutting it off with keys, strokes and "Start over", and none was left sounding, but I didn't listen to it. Of all that, only the windows showed a bug.

I also ran the review's code on 320 wolves' calls and 320 pups' from the page's own composer. Each line had every move, but was curved, hooked, squeezed, scaled, overlapped or begun late. No tick was lost at down to a quarter of the length, at 35% to 190% of the height, or with the pen landing up to 0.48 s late. The counts below are from those runs, and each example was seen on the page. Points and strokes are as above, and the record starts empty except in bug 2.

### Bugs, worst first

**1. Draw your slides as arcs, and a break that you drew exactly is called flattened.**

- Input: the call starts at 10, rises 9 in 1.92 s, breaks down 4 and rises 7 in 2.4 s. Draw (0.08, 10), (0.56, 14), (1.04, 16.75), (1.52, 18.5), (2, 19), lift, and draw (2.04, 15), (2.64, 18), (3.24, 20.25), (3.84, 21.5), (4.44, 22). Those are two gentle arcs with a sheer drop between them.
- Right answer: three ticks, with "You drew 4 semitones" for the break, and no miss in the record. Unlike in the first review's bug 1, every move has just its size and time. README.md says that a slide is judged by its two ends, and that a swoop inside it only costs shape.
- What it did: the break gets "Flattened: you drew little or none of it", and the rises get "You drew 7 semitones in 1.1 s" and "You drew 5 semitones in 3.2 s". The wolf is lost with 52, 100 and 62, the record takes a cross, and the page says "Lately you’ve flattened downward breaks, so each new wolf sings at least two." Straight strokes between the same ends get 96, 100 and 100.

With every slide drawn as an arc that has gone three quarters of the way at half time, 27 of 320 wolves' lines had a false miss, and 2 pups'. With arcs that have gone a quarter of the way, 17 wolves' did. At 35% one did, and at 65% none.

**2. In a small laptop's window, a long review scrolls its own scores and lines off the screen.**

- Input: in a window whose page is 1366 by 650, load site/src/old_saves/last_caller.json as the saved night. Its caller has six moves. Press "Listen", draw (0.08, 12), (4, 12), and press "Howl back".
- Right answer: you see your line stretch onto the call, and its three scores. That's what the brief is about, and the whole sky was in view when you pressed.
- What it did: the page jumps down 369 pixels by itself. The outcome, the scores, the first two moves and both lines are above the top of the window, which shows the empty lower half of the sky and the valley. You have to scroll back up.

That review has five misses. At 1280 by 600 four are enough, as with (0.08, 7), (1.08, 15), (3.28, 15), and a large phone on its side, at 932 by 370, jumps too. At 1536 by 730 the page stayed still.

**3. A small hook as the pen lifts gets a whole hold called skipped.**

- Input: the call starts at 7, holds 1.08 s, breaks up 5, falls 9 in 1.08 s, rises 9 in 0.92 s and falls 9 in 1.08 s. Draw (0.08, 7), (1.12, 7), (1.16, 8), lift, and draw (1.2, 12), (2.28, 3), (3.2, 12), (4.28, 3). That's a copy in straight strokes, but the pen starts a semitone toward the break before it lifts.
- Right answer: the hold is ticked, since the line is dead level for 1.04 s, just where the wolf holds. README.md lets a hold stray by two and a half semitones. It allows that a wobble may be called an addition, but here the hold itself is.
- What it did: "Skipped: you barely paused", and "You added something before the call’s first move." The scores fall from 94, 100 and 100 to 78, 100 and 76. This wolf still joins.

With an upward hook of a semitone at the end of every stroke, 10 of 320 wolves' lines lost a tick, and 15 of 320 pups'. With one of two semitones, 42 wolves' lines did, and 11 of those had a false miss.

### For the owner to decide

- **Should a line that runs off the right of the sky be cut with no word?** The call starts at 3, rises 7 in 1.6 s, falls 5 in 1.6 s and rises 12 in 1.32 s. Draw it true to size but late: (1.48, 3), (3.08, 10), (4.68, 5), (6, 17). The ink stops at 5 s. Both the fall, which is all there, and the last rise are called reversed, shape is 11, and new wolves drill falls. Begun at 1.48 s, 140 of 320 such copies lost the wolf, and begun at 1 s, 8 did. README.md only says what happens off the top.
- **Should a click on the page's title put ink in the line?** README.md lets a stroke begin up there. Draw TICKET.md's good line for Tarn, and click at (0.6, 26), on the title. The spike turns 94, 100 and 100 into 51, 42 and 100, and the wolf is lost with every move ticked and no fault named. The spike is drawn in the sky before you howl back.
- **Should a very small drawing lose shape?** For bug 1's call, draw it at a quarter of the height: (0.08, 10), (2, 12.25), then (2.04, 11.25), (4.44, 13). Range is rightly 25, but shape is 62, and the break is called flattened and then drilled. README.md says that shape has size taken out, and doesn't say that a move of a semitone or less never counts.
