# Reviews

## 2027-01-08, at afd40ef

I found two bugs, both where typing meets dragging, and no wrong figure.

### What I tried

All of it was on the built page, in Chromium, with keys, a mouse and emulated touch.

- 161 generated designs, with reheat and without, about half of them drawn from the fields' whole
  ranges and their ends. Each had two flows entered, many at the edge of being refused, and then the
  least flow. The verdict, flow, hours, pinch, heat, "lit until" and refusals all agreed with an exact
  model of my own, and the shares added up.
- 34 odd ways to write a flow, the same entry twice, and ending an entry by Tab, a button or a drag.
- A link with reheat and doubt, cut at every character of its numbers, and edited by hand.
- Replacing work and getting it back, two tabs, Back, and storage that's full or cut short.
- Sorting 12 kept designs, removing one and putting it back, and changing the flow during the night.
- The close-up's labels in the ticket's case 8, at 1400 and 360 pixels wide.

### Bugs

Each starts in a new browser, on the power tower.

1. **On a touch screen, a typed Salt flow is lost without a word if a drag comes next.**
   - Input: tap Salt flow, type 630, and without pressing Enter, drag Steam out down to 500 with a
     finger. Then tap elsewhere.
   - Right answer: the entry is used, as one in Steam flow or Salt minimum is after the same steps.
     Salt out moves, and the design is rejected, since 630 kg/s isn't enough. At the least, a notice
     says that the entry wasn't used, as it does for a refused one.
   - What it did: the field changed to 731.2, Salt out stayed at 320.0, and the page said "Design
     accepted". There was no notice, and Undo had only the drag. Dragging Salt in or Water in loses
     the entry too.
2. **With a mouse, the first drag after typing a number does nothing.**
   - Input: type 20000 in Hot tank holds, and without pressing Enter, drag the Salt out ring up by
     40 pixels, in a window of 1400 by 1000.
   - Right answer: the entry is used and the ring follows the pointer, to 353.0 °C, as it does with
     nothing typed. SPEC.md has the engineer supply data and then drag, and README.md says "Drag any
     ring".
   - What it did: it took the entry, but the ring never moved, and Salt out stayed at 320.0. A second
     drag works. It's the same after typing a Steam flow or a Salt flow, and for Salt in and the salt's
     line. The test "Escape cancels a drag, but not an entry that was being typed before it" takes
     these steps, but never looks at whether the ring moved.

### For the owner to decide

These follow the ticket or README.md, but could mislead someone.

- **Should the hours go by the flow that was entered?** They go by the design's flow, which can be
  less, so they can promise a little too much. On Parabolic troughs, 5556 becomes 5551.0 and shows
  2.0 h, though that flow empties the tank just short of 2 h. And 11112 becomes 11076.0, which is 0.3%
  less. README.md's limit for small rigs is the same gap, and there it's a sixth.
- **Should entering the advised flow always mend a rejected design?** Enter a Steam flow of 1 and a
  Salt out of 289. The design is rejected at 5.6 kg/s, and the advice is "The pinch needs at least
  5.6 kg/s". Entering 5.6 changes nothing, as the ticket asks. But enter 7 and then 5.6, and it's
  accepted. So at small flows, one flow can get either verdict. Use the least flow is the way out.
- **Should the page say when it can't read saved work?** If the saved design is cut short, the power
  tower opens with no notice. If one kept design is edited into a rejected one, the whole list looks
  empty. I only saw this by damaging the storage by hand. A save that fails does get a notice.
