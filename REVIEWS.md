# Reviews

## 2027-01-09, of d9fc348

I read the rules, their claims and the page. I ran the meadow in throwaway tests, and the built page
in Chromium by mouse, finger and keys, in some fifteen windows from 320 by 568 to 1280 by 800. I tried
reversing twice, and with heavy, mixed and changed crops, Loners and crowds. I also tried all straw,
all gravel, an hour with the ladybird, all 1,010 ants on one trail and 600 random actions.

Nothing panicked, no seed was lost, and I saw no proved rule broken. A comparison in the browser, on
straw and gravel with a mixed crop, matched the meadow run natively (33, 36 and 43). The GPU was
drawn in software, so none of this says anything of a real frame rate.

### Bugs, worst first

1. **On a sideways phone, the bar of figures covers nests at "Show all", and can hide a nest's label.**
   - Input: open the page in a window of 844 by 340, which is about what an 844 by 390 phone has
     under its browser's bar. Tap the Great Nest's label.
   - Right: README.md says that on a phone "Show all" shows all five nests, clear of the bars, upright
     or sideways, and that a label opens its nest's card.
   - Seen: the bar lies over the tops of the Great Nest, the Poppy Nest and the Nest of Equals, and
     dragging doesn't move them. The Great Nest's label is wholly under it, so the tap opens nothing.
     The bar also cuts into those nests at 932 by 370 and 800 by 360. At 568 by 320 the bars cover
     part of all five.
2. **On a sideways or a short phone, the zoom buttons are covered, and can't be pressed.**
   - Input: at 844 by 390, tap the Great Nest's label, and then Zoom in. Or tap Zoom in at 640 by 360,
     with no card open.
   - Right: it zooms. README.md says that while a card is open, upright or sideways, "the zoom buttons
     then close in on that nest".
   - Seen: nothing happens. The card lies over Zoom in, Zoom out and Show all, as it does at 932 by
     430, 375 by 553 and 320 by 568. At 640 by 360 and 667 by 375 the bar of figures lies over Zoom
     in, with a card or without.
3. **A pinch doesn't zoom if one finger lands on a nest's label.**
   - Input: at 390 by 800, with Look, put one finger on a label and another on the meadow, and spread
     them. I tried the Great, Poppy and Wheat Nests' labels.
   - Right: it zooms, since the hint says "scroll or pinch to zoom", and on a phone the five labels
     stand close around the nests that one would pinch.
   - Seen: the zoom stays as it was. The same pinch zooms when both fingers miss the labels.
4. **A reversed Great Nest hasn't always settled three minutes later.** It's a near miss.
   - Input: `Meadow(1)` with no ladybird, run for 142 seconds, when all 84 trails are settled. Reverse
     the Great Nest, and run for 180 seconds.
   - Right: all 84 have settled again, by the ticket's case 6.
   - Seen: 83 have, and trail 23 takes 7 seconds more. Of 300 moments a second apart, 10 end with 83,
     and the last trail is 1 to 7 seconds late.

### Gaps that README.md admits, for the owner to decide

- **After a reversal, another ant can take the seed that was left for the one that arrives.** The
  ticket gives it to the one that arrives. On a trail of Loners, put a tiny ant with millet at 150 mm,
  an empty-handed medium ant at 145 and a giant at 50. A tick after reversing, the medium ant has the
  seed, and the giant has none. In the opening meadow this befell none of 549 seeds. But the ant that
  arrived went without a seed that it could lift for 19 of 619 among Loners, 7 of 208 with a mixed
  crop, and 11 of 29 in a crew of 60.
- **With a heavy crop, a reversal leaves seeds on the ground.** Sow sunflower on the Great Nest, wait a
  minute and reverse it: all 117 seeds that were left are too heavy for the ants that arrive. With
  wheat it's 45 of 158. All had been gathered 100 seconds later.
- **A heavy seed can lie there for good.** Sow sunflower on the Great Nest, wait a minute, stamp, and
  sow millet. Two seeds are still on the ground ten minutes later.
- **A tool's row of choices can hide the card's nest.** At 390 by 664, open the Great Nest's card and
  choose Sow. The hint and the row cover over half of the nest.
- **A small upright tablet doesn't count as a phone.** At 600 by 960, the card of one of the Great
  Nest's trails covers over half of that nest, and "Show all" can't be dragged.
