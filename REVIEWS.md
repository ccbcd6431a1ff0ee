# Reviews

Nothing below is still open. The four bugs and the buttons over the high line have been mended, and
the other questions are under "Settled as things stand" in README.md.

## 2027-01-09, after Undo

**Tried,** on the built page in Chromium, with a GPU drawn in software:

- Undo by mouse, finger, second finger and key. D during a drag, a drop on the card, and keys while a
  dialog is open.
- Gran's whole week, two tabs, a reload, blocked storage, and a crash of the GPU in mid-day.
- Friday in 55 windows from 320x454 to 2560x1300, with both lines full and then at the inspection.
- Taps across full lines in Thursday's gale.

In plain tests, 45 days of random drags, keys and Undos were checked against the rules on water,
ticks and Undo. No proved rule was broken, and no best was lost.

### Bugs

1. **In the wind, pressing one garment can pick up its neighbor.**
   - Input: at 1024x640, send Gran away, start Thursday and pause at 9:00. Press N and then O fifteen
     times, and then Escape. Run to 2:00 and pause. The pixel (824, 448) shows the orange and white
     Beach towel. Tap there, or drag from there to the right-hand basket.
   - Right: the Beach towel is chosen or brought in, since it's what is under the pointer.
   - Seen: the Pink towel is chosen, and the drag brings it in while it's still damp. So it is from
     816 to 832 across. The width of that strip changes with the gusts. In another run, at 1:00, a tap
     on the White sheet at (368, 264) chose the Flowered sheet, and one on the Spotted dress at
     (624, 448) chose the Teal towel.

2. **In a small window, the inspection's labels are covered, and its garments can't be seen.**
   - Input: at 480x320, send Gran away, start Friday and touch nothing until the last verdict.
   - Right: README.md says that each name and verdict is under its garment, and that "no label or card
     covers a garment, a ring or a label".
   - Seen: the second row of labels covers the end of the Sailor shirt's "Left out in the rain", and
     the card covers the ends of the Blue jeans' and the White sheet's. The garments and their rings
     are specks, or don't show at all. At 360x380 and 393x400 the labels can be read, but some
     garments have 3 px of height or none. It's fine at 533x320 and 375x553.

### For the owner to decide

README.md gives the first three as rules, but each can cost a player something.

- **Undo doesn't give back a star that a slip lost.** Finish Monday at 2:55 with three stars. At 3:20,
  pull the White sheet a little way inside the right-hand basket, and press Z. The finish time is now
  3:20, and the day has two stars.
- **A drag that changes nothing uses up Undo.** On Monday, press A by mistake. Then press a garment in
  the right-hand basket, slip 15 px and let go. Nothing has moved, but Undo is disabled, and the six
  garments have to be hung again by hand.
- **A tick can't be taken back,** though the ticket for Undo makes no such exception. Undoing "Bring
  it all in" leaves in the basket whatever it ticked.
- **Buttons cover the high line in small windows.** From 3:00, "Bring it all in" lies over washing at
  412x420, 480x320 and 568x320, so a press meant for a garment would empty both lines. At 480x320 and
  533x320, the row of buttons covers the top of that line all day.
- **A "Dry" garment can have a speck of the blue that means wet.** On Gran's Friday, the Spotted dress
  has one on a pocket at the inspection.

## 2027-01-09, a second look

The code is as it was for the review above, whose findings are all still open.

**Tried,** on the built page in Chromium, with a GPU drawn in software:

- What's drawn where garments overlap. Double clicks, a drag after selecting all the text, a drag out
  of the window or through a resize, a canceled touch, and a finger that slides off Undo.
- The browser's font size at 16, 20 and 24 px, dark mode, forced colors, dense screens, and a window of
  5120x1440. The Tab order, a capital Z, and a Russian keyboard's Z.
- Leaving the page and coming back, a browser with no WebGPU, and saved bests that are cut short, out
  of range, repeated or deeply nested. An hour's frames at the inspection, with Hurry on.

In plain tests, each kind of garment was timed on all five days, in each fold and on each line. Five
kinds were also timed beside, behind and below a wet sheet. Folding, covering, drips and the low line
each slowed the drying, and so did a neighbor upwind, but never one downwind. With the whole wash in
one heap on the line, the water still added up to the unit after the rain.

### Bugs

1. **A damp garment twinkles as if it were dry, when a dry one hangs behind it.**
   - Input: at 1024x640, on Monday, send Gran away at 9:00, run to 11:55 and pause. The Sailor shirt is
     dry, and the White sheet has "a damp spot". Drag the sheet from (576, 192) to (376, 192), where it
     hides the shirt.
   - Right: the sheet doesn't twinkle. README.md says that a garment on a line "twinkles once every
     layer is dry", and a player goes by that to bring it in.
   - Seen: there are twinkles across the sheet, and none of the shirt's cloth shows. Dragged into the
     right-hand basket then, the sheet is "Wet at the hem" at the inspection, which rules out the stars
     for a dry wash and for the target. It happens with the day running, too: dropped at (352, 192),
     the sheet was twinkling at 12:01, while its own card said "a damp spot".

2. **With the browser's font size set larger, the card hides washing, and the top bar is cut off.**
   - Input: set the default font size to 24 px, which is Chromium's "Very large". At 683x650, which is
     half of a small laptop's screen, pause Monday at 9:00. Tap the Left sock at (352, 364), twice.
   - Right: the second tap folds it, as README.md says, and the washing and the score can be seen.
   - Seen: the first tap brings up a card that covers the sock, and the second lands on the card and
     does nothing. With the Sailor shirt chosen, the card hides the sock, the Spotted dress and the
     whole middle of the low line, and the score reads "0 of". At 1024x640 and 3:05, the score is gone
     and the warning is cut to "Rain in 55". At 360x740, the ? button is outside the window, and the
     Sailor shirt's card covers both baskets. At 20 px, the score is already cut at 900x600 and 3:05.

### For the owner to decide

- **A double click on "Bring in" hangs the garment out again.** The button turns into "Peg out" under
  the pointer, so a garment that was meant to be safe is on a line for the rain.
- **Opening the week during a drag changes what's in front.** Hang the White sheet over part of the
  Sailor shirt, start to drag the shirt, and press D. It "goes back where it came from", but in front
  of the sheet, which changes how both dry.
- **On a Russian keyboard, the Z key doesn't undo.** The key sends "я", and nothing happens.
