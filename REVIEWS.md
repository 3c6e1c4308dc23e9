# Reviews

## 2027-01-08, at 3670865

Two bugs, both to do with Remove. Unless it says otherwise, each case begins paused at hour 270, at
1280 by 800, with all 100,000 birds and droughts off.

### What was tried

The built page was driven in Chromium by mouse, touch and keyboard, and looked at with a software GPU.

- About 8,000 random steps with every tool, droughts, double touches and Start over. After each, the
  counts came to 100,000, the stranded tags and the table matched the board, the ledger balanced, no
  tags overlapped, no two marshes shared a name, and the first 49 were there. Nothing panicked.
- Removing busy marshes, and digging again on the spot and near it. Removing at the least and the most
  zoom, and the keys after a removal. Starting over with birds stranded at a removed marsh.
- The report at 24 window sizes, and the longest report at five. The ticket's two tablet sizes are right.
- A full map with every marsh drained. All 80 counts stay on the canvas, down to 320 pixels wide.
- 70,000 hours with droughts, on the world alone with 500 birds.

No proved rule was seen to fail. A real GPU and a screen reader weren't tried.

### Bugs

**1. Zoomed in, a touch on open sea or plain land removes a marsh.**

- *Input:* Dig at 35.5 N 77 W. Press Zoom in three times, and bring New Marsh 1 into view. Choose
  Remove, and touch the Atlantic 165 pixels to the right of the marsh's middle. The marsh is drawn
  with a radius of about 64 pixels.
- *Right answer:* Nothing happens. The ticket and README.md both say that touching land or sea does
  nothing, and at this zoom it's no near miss.
- *What it did:* It removed the marsh. Add, on the same pixel, then says "A marsh has to be dug on
  land." A marsh at 40 N 83 W went at a touch on land 174 pixels from its middle, or 234 at 1920 by
  1080, or 120 by finger at 1024 by 768. A finger gets no warning, and a removal can strand thousands
  of birds.

**2. The advice says to dig where digging is refused.**

- *Input:* Move a misplaced marsh as in the ticket's case 2, but with the birds flying. Dig at
  41.5 N 92.5 W, and run for 100 hours. Remove it, dig at 41.5 N 94.5 W, and run for 48 hours. The
  advice is "Birds are stranded where a marsh was removed. Dig there to feed them.", for 391 red
  knots. Dig there.
- *Right answer:* Advice that can be followed. It's the page's only word on how to free those birds.
- *What it did:* It said "That's too close to another marsh.", and kept the same advice. A dig 40 km
  to the right does free them, but nothing shows that.
- *A worse case, from following the advice:* Drain the Platte, dig at 40.4 N 96 W, and run for 100
  hours. Remove that marsh, refill the Platte, and run for 48, which leaves 1,027 stranded. Dig there,
  but one pixel to the right. 17 birds stay stranded, and the advice is still "Dig there", which is now
  refused. No dig can reach them until the new marsh is removed, which the page never suggests. They
  and the advice were still there 600 hours later.

### For the owner to decide

- **Should a removal be able to change the Untouched column?** The ticket says that it alters nothing
  on the untouched flyway. That's so at the time, but that flyway has the visitor's weather, and
  droughts go where the visitor's birds are. With droughts on, dig at 41.5 N 96 W and run for 60 hours.
  Keep the marsh, and the autumn of year 2 has 64,101 under Untouched. Remove it, and that's 59,640,
  since the second drought is at James Bay and not Ría Lagartos.
- **Should Remove strand birds?** This is README.md's open question. Removing the marsh at 41.5 N 96 W
  after 60 hours stranded 3,807. In bug 2's worse case, some hadn't the fat for one kilometer, so only
  the very same spot would do. Nothing marks that spot, and a pixel of the whole map is 9 km, or 27 on
  a phone.
- **On a tablet, Look seems to do nothing.** At 1024 by 768, the Platte's card begins 763 pixels down.
- **The report can cover marshes in a short window,** as README.md says. At 1133 by 744, a small
  tablet, it covers a corner of Stikine Delta. At 1100 by 600 it covers part of Yukon Delta and of
  Copper River Delta.
- **On a phone the report can go unseen.** At 844 by 390 and 320 by 568, its sentence is below the
  window's edge.
- **Start over keeps the last visitor's zoom, tool and Droughts switch.**

Two blemishes: where scroll bars take up room, the report over the Pacific has a sideways one, for two
pixels. And at 1280 by 800 a refusal's toast lies over Zoom in.
