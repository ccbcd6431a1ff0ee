# Reviews

## 2027-01-09, after Undo

**Tried,** on the built page in Chromium, with a GPU drawn in software:

- Undo by mouse, finger, second finger and key. D during a drag, a drop on the card, and keys while a
  dialog is open.
- Gran's whole week, two tabs, a reload, blocked storage, and a crash of the GPU in mid-day.
- Friday in 55 windows from 320x454 to 2560x1300, with both lines full and then at the inspection.
- Taps across full lines in Thursday's gale.

In plain tests, 45 days of random drags, keys and Undos were checked against the rules on water,
ticks and Undo. No proved rule was broken, and no best was lost.

### Bugs

1. **In the wind, pressing one garment can pick up its neighbor.**
   - Input: at 1024x640, send Gran away, start Thursday and pause at 9:00. Press N and then O fifteen
     times, and then Escape. Run to 2:00 and pause. The pixel (824, 448) shows the orange and white
     Beach towel. Tap there, or drag from there to the right-hand basket.
   - Right: the Beach towel is chosen or brought in, since it's what is under the pointer.
   - Seen: the Pink towel is chosen, and the drag brings it in while it's still damp. So it is from
     816 to 832 across. The width of that strip changes with the gusts. In another run, at 1:00, a tap
     on the White sheet at (368, 264) chose the Flowered sheet, and one on the Spotted dress at
     (624, 448) chose the Teal towel.

2. **In a small window, the inspection's labels are covered, and its garments can't be seen.**
   - Input: at 480x320, send Gran away, start Friday and touch nothing until the last verdict.
   - Right: README.md says that each name and verdict is under its garment, and that "no label or card
     covers a garment, a ring or a label".
   - Seen: the second row of labels covers the end of the Sailor shirt's "Left out in the rain", and
     the card covers the ends of the Blue jeans' and the White sheet's. The garments and their rings
     are specks, or don't show at all. At 360x380 and 393x400 the labels can be read, but some
     garments have 3 px of height or none. It's fine at 533x320 and 375x553.

### For the owner to decide

README.md gives the first three as rules, but each can cost a player something.

- **Undo doesn't give back a star that a slip lost.** Finish Monday at 2:55 with three stars. At 3:20,
  pull the White sheet a little way inside the right-hand basket, and press Z. The finish time is now
  3:20, and the day has two stars.
- **A drag that changes nothing uses up Undo.** On Monday, press A by mistake. Then press a garment in
  the right-hand basket, slip 15 px and let go. Nothing has moved, but Undo is disabled, and the six
  garments have to be hung again by hand.
- **A tick can't be taken back,** though the ticket for Undo makes no such exception. Undoing "Bring
  it all in" leaves in the basket whatever it ticked.
- **Buttons cover the high line in small windows.** From 3:00, "Bring it all in" lies over washing at
  412x420, 480x320 and 568x320, so a press meant for a garment would empty both lines. At 480x320 and
  533x320, the row of buttons covers the top of that line all day.
- **A "Dry" garment can have a speck of the blue that means wet.** On Gran's Friday, the Spotted dress
  has one on a pocket at the inspection.
