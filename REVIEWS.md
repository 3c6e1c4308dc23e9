# Reviews

## 2027-01-08, at 3670865

Two bugs, both to do with Remove. Unless it says otherwise, each case begins paused at hour 270, at
1280 by 800, with all 100,000 birds and droughts off.

### What was tried

The built page was driven in Chromium by mouse, touch and keyboard, and looked at with a software GPU.

- About 8,000 random steps with every tool, droughts, double touches and Start over. After each, the
  counts came to 100,000, the stranded tags and the table matched the board, the ledger balanced, no
  tags overlapped, no two marshes shared a name, and the first 49 were there. Nothing panicked.
- Removing busy marshes, and digging again on the spot and near it. Removing at the least and the most
  zoom, and the keys after a removal. Starting over with birds stranded at a removed marsh.
- The report at 24 window sizes, and the longest report at five. The ticket's two tablet sizes are right.
- A full map with every marsh drained. All 80 counts stay on the canvas, down to 320 pixels wide.
- 70,000 hours with droughts, on the world alone with 500 birds.

No proved rule was seen to fail. A real GPU and a screen reader weren't tried.

### Bugs

**1. Zoomed in, a touch on open sea or plain land removes a marsh.**

- *Input:* Dig at 35.5 N 77 W. Press Zoom in three times, and bring New Marsh 1 into view. Choose
  Remove, and touch the Atlantic 165 pixels to the right of the marsh's middle. The marsh is drawn
  with a radius of about 64 pixels.
- *Right answer:* Nothing happens. The ticket and README.md both say that touching land or sea does
  nothing, and at this zoom it's no near miss.
- *What it did:* It removed the marsh. Add, on the same pixel, then says "A marsh has to be dug on
  land." A marsh at 40 N 83 W went at a touch on land 174 pixels from its middle, or 234 at 1920 by
  1080, or 120 by finger at 1024 by 768. A finger gets no warning, and a removal can strand thousands
  of birds.

**2. The advice says to dig where digging is refused.**

- *Input:* Move a misplaced marsh as in the ticket's case 2, but with the birds flying. Dig at
  41.5 N 92.5 W, and run for 100 hours. Remove it, dig at 41.5 N 94.5 W, and run for 48 hours. The
  advice is "Birds are stranded where a marsh was removed. Dig there to feed them.", for 391 red
  knots. Dig there.
- *Right answer:* Advice that can be followed. It's the page's only word on how to free those birds.
- *What it did:* It said "That's too close to another marsh.", and kept the same advice. A dig 40 km
  to the right does free them, but nothing shows that.
- *A worse case, from following the advice:* Drain the Platte, dig at 40.4 N 96 W, and run for 100
  hours. Remove that marsh, refill the Platte, and run for 48, which leaves 1,027 stranded. Dig there,
  but one pixel to the right. 17 birds stay stranded, and the advice is still "Dig there", which is now
  refused. No dig can reach them until the new marsh is removed, which the page never suggests. They
  and the advice were still there 600 hours later.

### For the owner to decide

- **Should a removal be able to change the Untouched column?** The ticket says that it alters nothing
  on the untouched flyway. That's so at the time, but that flyway has the visitor's weather, and
  droughts go where the visitor's birds are. With droughts on, dig at 41.5 N 96 W and run for 60 hours.
  Keep the marsh, and the autumn of year 2 has 64,101 under Untouched. Remove it, and that's 59,640,
  since the second drought is at James Bay and not Ría Lagartos.
- **Should Remove strand birds?** This is README.md's open question. Removing the marsh at 41.5 N 96 W
  after 60 hours stranded 3,807. In bug 2's worse case, some hadn't the fat for one kilometer, so only
  the very same spot would do. Nothing marks that spot, and a pixel of the whole map is 9 km, or 27 on
  a phone.
- **On a tablet, Look seems to do nothing.** At 1024 by 768, the Platte's card begins 763 pixels down.
- **The report can cover marshes in a short window,** as README.md says. At 1133 by 744, a small
  tablet, it covers a corner of Stikine Delta. At 1100 by 600 it covers part of Yukon Delta and of
  Copper River Delta.
- **On a phone the report can go unseen.** At 844 by 390 and 320 by 568, its sentence is below the
  window's edge.
- **Start over keeps the last visitor's zoom, tool and Droughts switch.**

Two blemishes: where scroll bars take up room, the report over the Pacific has a sideways one, for two
pixels. And at 1280 by 800 a refusal's toast lies over Zoom in.

## 2027-01-08, a second review, at 3e8f640

Four more bugs, in touches, the map's edge and the advice. The code is the same as in the review
above, so its two bugs stand. Each case begins as those do, unless it says otherwise.

### What was tried

The built page was driven in Chromium, with a software GPU for the pictures and the memory.

- Double taps, two fingers at once, a pinch, long and canceled touches, the other mouse buttons, a
  drag that ends on a panel, and touches on the tags.
- Turning a tablet, zoomed in and not, and windows from 1 by 1 to 11,520 by 2,160. At 28 ordinary
  sizes, no panel took a touch on the middle of any of the first 49 marshes, apart from the report.
- Held keys, Caps Lock, Ctrl, keys while How it works is open, and a larger font in the browser.
- 15,000 hours with all 100,000 birds and droughts, and the GPU's draws skipped. Memory stayed level.
  Then 30 Start overs and 60 resizes. The picture came back after the GPU was lost.
- The advice and the hatching in a pause, with two species cut off, and with no protection left.

Nothing panicked, and no proved rule was seen to fail. A real GPU, a real touch screen and a screen
reader weren't tried.

### Bugs

**1. A double tap with Remove removes two marshes.**

- *Input:* By finger at 1024 by 768, with the whole map showing. Drain the Platte, dig at
  41.5 N 92.5 W and at 41.5 N 95.2 W, and run for 100 hours. Choose Remove, and tap the very middle of
  New Marsh 1 twice, a tenth of a second apart.
- *Right answer:* Only New Marsh 1 goes. The second tap is on plain land, which does nothing, and
  the ticket says that removing a marsh alters no other.
- *What it did:* New Marsh 2 went too, with no message. The soras had "No route", and 48 hours later
  4,366 birds were stranded where it had been. Both marshes also went at 1180 by 820, and with a
  double click 3 pixels left of the middle at 1280 by 800. At 390 by 844 they did even with New
  Marsh 1 at 95.2 W and New Marsh 2 at 91.5 W.

**2. A marsh can be dug where the map can't be moved to, and its stranded birds are then out of sight.**

- *Input:* By finger on an upright tablet, at 820 by 1180. Drain Orinoco Delta, dig at 3 S 72 W and at
  0 N 62 W, and run for 150 hours. Drain New Marsh 1, run for 48, refill the Orinoco, and run for 48
  more. That leaves 4,276 red knots stranded at New Marsh 1. Turn the tablet, to 1180 by 820.
- *Right answer:* The marsh and its count can be seen, or brought into view. SPEC.md says that
  stranded birds stay visible.
- *What it did:* The marsh was 20 pixels below the map's edge. Its count was hidden, and only a sliver
  of the pile and half its name showed. Zoom out and Show all were off, and no drag reached it at any
  of four zooms. The advice was "Birds are stranded at New Marsh 1. Refill it to feed them.", and Add
  at the nearest point of the map dug another marsh. Even upright, one Zoom in puts it beyond any drag.

**3. On a phone, touching the name "Platte River" drains Great Salt Lake.**

- *Input:* Open the page at 390 by 844. Drain is chosen, and the advice is "All the soras depend on
  Platte River. What if it were drained?" Touch the middle of the tag "Platte River".
- *Right answer:* The Platte is drained, or else nothing is.
- *What it did:* It drained Great Salt Lake, which is partly hidden by that tag, and the advice stayed
  the same. 34 of the tag's 50 pixels across go to Great Salt Lake. Likewise the middle of "Devils
  Lake" goes to Freezout Lake, "Aransas" to Playa Lakes, and "Tamiahua Lagoon" to Bahía Santa María.

**4. In a pause, following the advice brings advice to dig a marsh that isn't needed.**

- *Input:* Drain the Platte, run for 100 hours, dig at 41.5 N 96 W, and run for 24. The advice is
  "Birds are stranded at Platte River. Refill it to feed them." Refill it, still paused.
- *Right answer:* No more is asked for, since those birds now have food and a route. README.md lets
  the count wait for the next hour, but that doesn't make the remedy right.
- *What it did:* It said "Birds are stranded at Platte River. Add a marsh within their range.", until
  the pause ended. Two hours on, with nothing added, no bird was stranded. Just draining the Platte,
  running for 100 hours and refilling it gives the same advice.

### For the owner to decide

- **Should every gap be hatched?** README.md says that when a species is cut off, hatching shows where
  a marsh would close the gap. Drain the Platte and the Orinoco, and choose Add. The advice names
  soras and red knots, but only the soras' gap is hatched. Follow the snow geese, and neither is.
- **A report can sound harmless with a species cut off.** Run to hour 550, and drain Gulf of Fonseca.
  The autumn's sentence is "Your changes made little difference to how many birds arrived.", with the
  teal cut off and 6,575 birds stranded. It's true, but it's all of the report that a screen reader
  is given to announce.
- **The drought's advice takes no account of the five protections.** With droughts on, protect every
  ringed marsh but the Orinoco. In spring it says "A drought is coming to Orinoco Delta. Protect it to
  keep it wet.", and that's refused. Nothing on the page says that a protection can be lifted.
- **With large letters, the panels lie over marshes.** With the browser's font at 24 pixels, seven
  can't be clicked on the whole map, Great Salt Lake and Delaware Bay among them.
