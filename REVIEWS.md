# Reviews

## 2027-01-09, of d9fc348

I read the rules, their claims and the page. I ran the meadow in throwaway tests, and the built page
in Chromium by mouse, finger and keys, in some fifteen windows from 320 by 568 to 1280 by 800. I tried
reversing twice, and with heavy, mixed and changed crops, Loners and crowds. I also tried all straw,
all gravel, an hour with the ladybird, all 1,010 ants on one trail and 600 random actions.

Nothing panicked, no seed was lost, and I saw no proved rule broken. A comparison in the browser, on
straw and gravel with a mixed crop, matched the meadow run natively (33, 36 and 43). The GPU was
drawn in software, so none of this says anything of a real frame rate.

### Bugs, worst first

1. **On a sideways phone, the bar of figures covers nests at "Show all", and can hide a nest's label.**
   - Input: open the page in a window of 844 by 340, which is about what an 844 by 390 phone has
     under its browser's bar. Tap the Great Nest's label.
   - Right: README.md says that on a phone "Show all" shows all five nests, clear of the bars, upright
     or sideways, and that a label opens its nest's card.
   - Seen: the bar lies over the tops of the Great Nest, the Poppy Nest and the Nest of Equals, and
     dragging doesn't move them. The Great Nest's label is wholly under it, so the tap opens nothing.
     The bar also cuts into those nests at 932 by 370 and 800 by 360. At 568 by 320 the bars cover
     part of all five.
2. **On a sideways or a short phone, the zoom buttons are covered, and can't be pressed.**
   - Input: at 844 by 390, tap the Great Nest's label, and then Zoom in. Or tap Zoom in at 640 by 360,
     with no card open.
   - Right: it zooms. README.md says that while a card is open, upright or sideways, "the zoom buttons
     then close in on that nest".
   - Seen: nothing happens. The card lies over Zoom in, Zoom out and Show all, as it does at 932 by
     430, 375 by 553 and 320 by 568. At 640 by 360 and 667 by 375 the bar of figures lies over Zoom
     in, with a card or without.
3. **A pinch doesn't zoom if one finger lands on a nest's label.**
   - Input: at 390 by 800, with Look, put one finger on a label and another on the meadow, and spread
     them. I tried the Great, Poppy and Wheat Nests' labels.
   - Right: it zooms, since the hint says "scroll or pinch to zoom", and on a phone the five labels
     stand close around the nests that one would pinch.
   - Seen: the zoom stays as it was. The same pinch zooms when both fingers miss the labels.
4. **A reversed Great Nest hasn't always settled three minutes later.** It's a near miss.
   - Input: `Meadow(1)` with no ladybird, run for 142 seconds, when all 84 trails are settled. Reverse
     the Great Nest, and run for 180 seconds.
   - Right: all 84 have settled again, by the ticket's case 6.
   - Seen: 83 have, and trail 23 takes 7 seconds more. Of 300 moments a second apart, 10 end with 83,
     and the last trail is 1 to 7 seconds late.

### Gaps that README.md admits, for the owner to decide

- **After a reversal, another ant can take the seed that was left for the one that arrives.** The
  ticket gives it to the one that arrives. On a trail of Loners, put a tiny ant with millet at 150 mm,
  an empty-handed medium ant at 145 and a giant at 50. A tick after reversing, the medium ant has the
  seed, and the giant has none. In the opening meadow this befell none of 549 seeds. But the ant that
  arrived went without a seed that it could lift for 19 of 619 among Loners, 7 of 208 with a mixed
  crop, and 11 of 29 in a crew of 60.
- **With a heavy crop, a reversal leaves seeds on the ground.** Sow sunflower on the Great Nest, wait a
  minute and reverse it: all 117 seeds that were left are too heavy for the ants that arrive. With
  wheat it's 45 of 158. All had been gathered 100 seconds later.
- **A heavy seed can lie there for good.** Sow sunflower on the Great Nest, wait a minute, stamp, and
  sow millet. Two seeds are still on the ground ten minutes later.
- **A tool's row of choices can hide the card's nest.** At 390 by 664, open the Great Nest's card and
  choose Sow. The hint and the row cover over half of the nest.
- **A small upright tablet doesn't count as a phone.** At 600 by 960, the card of one of the Great
  Nest's trails covers over half of that nest, and "Show all" can't be dragged.

## 2027-01-09, a second look, of ce65916

The code is as it was for the review above, so its bugs and gaps stand. I looked elsewhere: at what one
touch does as a card appears, at zooming with a card open, and at whether a card's words are true after
a change of ground or crop. I also tried right clicks, drags that end on a bar, held keys, the Tab
order, keys behind the guide, tablets, wide screens, windows down to 1 by 1 and no WebGPU. I drove the
built page in Chromium with emulated touch, mostly with the software GPU's drawing skipped, and ran the
meadow in throwaway tests. I had no real phone.

Nothing panicked, and the seeds added up in the figures that I read. In 7,500 forecasts with a mixed
crop, straw, gravel and Planners, each ant got just as many seeds as its card would have said. Memory
stayed level through four minutes of Hurry. All five labels had a place in the widest view of some
6,000 sizes of window, apart from two that were 320 wide and over 1,350 high.

### Bugs, worst first

1. **On a phone, one tap on a trail can also press Reverse order on the card that it opens.**
   - Input: at 390 by 664 with a touch screen, open the page and, with Look, tap once at (310, 170),
     which is on a trail of the Nest of Equals. Close the card and try again, since it depends on timing.
   - Right: the card opens, and the meadow is untouched. Nobody has pressed a button, and a reversal
     can't be undone.
   - Seen: the same tap presses the Reverse order button that appears under the finger. The crew is
     reversed and its carriers drop their seeds: while paused, "on the ground" went from 0 to 1. It
     happened in 5 of 50 taps, in 33 of 50 with the processor slowed fourfold, and in 4 of 17 with
     drawing on. It also befell the Great Nest's trails at 390 by 800, after Zoom in twice. A tap at
     (100, 205) presses Compare habits in the same way.
2. **After straw has stopped a relay, its card says "Settled" for 30 seconds.**
   - Input: open the card of a settled trail of the Great Nest, and drag Straw along the whole trail.
   - Right: it's no longer called settled. SPEC.md's handovers reveal whether the order is useful, and
     README.md says that straw makes it the wrong one. The ticket had a like delay mended for Loners.
   - Seen: for 28 seconds and more it says "Settled: each handover happens where it did last time",
     at first over a forecast in which no ant takes over a seed. With `Meadow(1)` run for 150 seconds and
     then all covered in straw, the Great Nest has no handover for 29 seconds. All 84 of its trails
     still count among the "relays settled" after 28.
3. **With a card open on an upright phone, Zoom in drifts off three of the five nests.**
   - Input: at 390 by 800, tap the Wheat Nest's label, and then Zoom in three times. Or at 390 by 664,
     tap the label of the Nest of Equals, and Zoom in twice.
   - Right: the nest stays in the room beside the card. README.md says that "the zoom buttons then close
     in on that nest", and they do for the Great and Sunflower Nests, and sideways at 844 by 390.
   - Seen: the Wheat Nest's hole goes off the right edge, and after five presses it's some 500 pixels
     beyond it. The hole of the Nest of Equals goes under the card, with over half of its rings. The
     Poppy Nest drifts too, off the left edge or under the card. By the camera's own figures, it's the
     same three nests at 360 by 640, 412 by 780 and 430 by 740.
4. **A slow but steady relay is called "No relay" for part of every round.**
   - Input: pluck all but the tiny and the small ant from the Great Nest's trail 1, cover it in gravel,
     and wait ten minutes, with no ladybird.
   - Right: it stays "Settled", since the two hand over in the same place every 43 seconds.
   - Seen: it's "Settled" for 30 seconds and then "No relay: no seed has changed hands lately" for 13,
     round after round, though nothing has changed. With a medium ant for the small one it stays settled.

### Smaller things, for the owner to decide

- **"Show all" looks disabled when it's needed.** At 1280 by 720, drag the opening view up and to the
  left. The button stays dimmed, and is marked disabled for a screen reader, though it works.
- **The jar lies over the Sunflower Nest on a sideways tablet.** At 1024 by 768, pluck an ant. The jar
  hides part of that nest's outer ring until the view is moved.
- **A held key repeats.** Holding P turns Pause on and off at each repeat, so it ends on either.
