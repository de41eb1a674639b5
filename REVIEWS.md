# Reviews

## 2027-01-08, at afd40ef

I found two bugs, both where typing meets dragging, and no wrong figure.

### What I tried

All of it was on the built page, in Chromium, with keys, a mouse and emulated touch.

- 161 generated designs, with reheat and without, about half of them drawn from the fields' whole
  ranges and their ends. Each had two flows entered, many at the edge of being refused, and then the
  least flow. The verdict, flow, hours, pinch, heat, "lit until" and refusals all agreed with an exact
  model of my own, and the shares added up.
- 34 odd ways to write a flow, the same entry twice, and ending an entry by Tab, a button or a drag.
- A link with reheat and doubt, cut at every character of its numbers, and edited by hand.
- Replacing work and getting it back, two tabs, Back, and storage that's full or cut short.
- Sorting 12 kept designs, removing one and putting it back, and changing the flow during the night.
- The close-up's labels in the ticket's case 8, at 1400 and 360 pixels wide.

### Bugs

Each starts in a new browser, on the power tower.

1. **On a touch screen, a typed Salt flow is lost without a word if a drag comes next.**
   - Input: tap Salt flow, type 630, and without pressing Enter, drag Steam out down to 500 with a
     finger. Then tap elsewhere.
   - Right answer: the entry is used, as one in Steam flow or Salt minimum is after the same steps.
     Salt out moves, and the design is rejected, since 630 kg/s isn't enough. At the least, a notice
     says that the entry wasn't used, as it does for a refused one.
   - What it did: the field changed to 731.2, Salt out stayed at 320.0, and the page said "Design
     accepted". There was no notice, and Undo had only the drag. Dragging Salt in or Water in loses
     the entry too.
2. **With a mouse, the first drag after typing a number does nothing.**
   - Input: type 20000 in Hot tank holds, and without pressing Enter, drag the Salt out ring up by
     40 pixels, in a window of 1400 by 1000.
   - Right answer: the entry is used and the ring follows the pointer, to 353.0 °C, as it does with
     nothing typed. SPEC.md has the engineer supply data and then drag, and README.md says "Drag any
     ring".
   - What it did: it took the entry, but the ring never moved, and Salt out stayed at 320.0. A second
     drag works. It's the same after typing a Steam flow or a Salt flow, and for Salt in and the salt's
     line. The test "Escape cancels a drag, but not an entry that was being typed before it" takes
     these steps, but never looks at whether the ring moved.

### For the owner to decide

These follow the ticket or README.md, but could mislead someone.

- **Should the hours go by the flow that was entered?** They go by the design's flow, which can be
  less, so they can promise a little too much. On Parabolic troughs, 5556 becomes 5551.0 and shows
  2.0 h, though that flow empties the tank just short of 2 h. And 11112 becomes 11076.0, which is 0.3%
  less. README.md's limit for small rigs is the same gap, and there it's a sixth.
- **Should entering the advised flow always mend a rejected design?** Enter a Steam flow of 1 and a
  Salt out of 289. The design is rejected at 5.6 kg/s, and the advice is "The pinch needs at least
  5.6 kg/s". Entering 5.6 changes nothing, as the ticket asks. But enter 7 and then 5.6, and it's
  accepted. So at small flows, one flow can get either verdict. Use the least flow is the way out.
- **Should the page say when it can't read saved work?** If the saved design is cut short, the power
  tower opens with no notice. If one kept design is edited into a rejected one, the whole list looks
  empty. I only saw this by damaging the storage by hand. A save that fails does get a notice.

## 2027-01-08, a second look, at 7b09117

I found two more bugs, and no wrong figure. In both, taking back an entry clears a caution that should
stay. The code hasn't changed since the review above, so its two bugs are still open.

### What I tried

All of it was on the built page, in Chromium, where the first review hadn't looked.

- Taking back an entry by Escape, Backspace, Ctrl+Z and the Undo button, in fields with doubt and without.
- 300 generated designs, opened by link, 170 of them with reheat. The plant's temperatures, each
  exchanger's and branch's megawatts, the branches' salt flows, the close-up, and the tanks and the
  town's lights at a random minute all agreed with an exact model of my own. So did the kept row, UA
  included, and the copied link, for the 237 that were accepted.
- Ending an entry by a disabled button, Copy link or the Reheat box, and typing while the night runs.
- Each of the six rings dragged far past both ends, and the wheel and an arrow key during a drag.
- A double tap and a held Enter on Remove, seven removals in a row, and 40 earlier designs on a phone.
- Links with text added or a number repeated, Back and Forward after a link, and 23 odd ways to write
  tonnes, a capacity or a latent heat.
- Dark mode at 360 pixels wide, forced colors, and the print styles.

### Bugs

Each starts in a new browser, on the power tower. Choose 160 bar and use the least flow. The design is
accepted at 610.6 kg/s, with a caution that both capacities belong to 324.7 °C.

1. **Giving up on a refused heat capacity can confirm the old one.**
   - Input: in Water heat capacity, enter 5730, as if in J/kg·K. It's refused. Press Backspace once, to
     start correcting it, then Escape, then Tab. Do the same in Steam heat capacity, with 4490.
   - Right answer: both cautions stay, as one does if the Backspace is left out. No capacity was taken,
     and They're still right wasn't pressed. README.md says that a capacity belongs to the boiling point
     at which it was last entered or confirmed, and the ticket on doubt (ef019d6) that one in doubt "is
     never used without a caution, however the design was reached".
   - What it did: Escape brought back the old number, and its caution went on leaving the field, by Tab
     or by a click. The page ended on "Design accepted" at 610.6 kg/s, with 5.390 and 3.680 and no
     caution. That's the very answer that the ticket was written to stop. The kept row had no mark, the
     copied link had no doubt, and a reload didn't bring it back.
2. **Ctrl+Z in a field brings back the old capacity without its caution.**
   - Input: enter a Water heat capacity of 5.730 and a Steam heat capacity of 4.490, each with all three
     places and Enter. The design is rejected, with a pinch of 13.7 K. With the cursor still in the
     field, press Ctrl+Z twice, and click on the page's heading.
   - Right answer: the old capacities come back with their caution, as one does if Ctrl+Z is pressed
     outside a field. README.md says that doubt is "saved, undone, linked to and listed" with the design.
     Doing nothing would be safe too, and that's what happens after an entry of 5.73.
   - What it did: "Design accepted" at 610.6 kg/s, with 5.390 and 3.680 and no caution, on the page, in
     the kept row, in a copied link and after a reload. Typing 5.7 with no Enter, then Ctrl+Z and Tab,
     clears that field's caution too.

The first review's bug 1 isn't confined to Salt flow. On the power tower, with emulated touch, type 280
in Salt out, and without pressing Enter, drag the salt's line. The line moves from 320.0, and the 280
is lost with no notice. A typed Salt in is lost in the same way.

### For the owner to decide

- **Should Ctrl+Z in a field undo the design?** Today it undoes at most the text, which then counts as
  typed but not entered. On the power tower, enter a Salt minimum of 330.0, then 270.0, and press Ctrl+Z.
  The field reads 330.0 and Salt out 320.0, beside "Design accepted", until the field is left.
- **Should the page write tonnes as it reads them?** The plant and the working say "18,000 t", but a
  comma is a decimal mark in the fields, and Hot tank holds refuses "18,000". Someone who writes decimals
  with a comma could read it as 18 t.
