# Salt and Steam Pinch

At a Moroccan solar plant, hot salt passes through three heat exchangers, which warm, boil and
superheat water. This page helps an engineer find how little salt can do that, and so how long the hot
tank will last after sunset.

It draws the salt and the water on a graph of temperature against heat transferred. The **pinch** is
the smallest gap between their curves. Less salt has to cool further, which narrows the pinch, and a
design is rejected if the pinch is too narrow or the salt too cold.

## Running it

The page is written in Stet, whose pages are experimental. It has no server, and has been tried only in
Chromium.

    stet run --watch    # serves it locally, and prints its address
    stet prove          # proves its claims
    stet test           # runs its tests
    stet release        # writes the site to site/dist

## An example

1. Open the page in a new browser. It starts on the power tower, which is one of its examples. That
   design is accepted at 754.9 kg/s of salt, and the tank lasts 6.6 h. The pinch is 40.2 K, and the
   exchangers' shares of the heat are 18.3%, 51.0% and 30.7%.
2. Press **Use the least flow**. Salt out falls to 289.2 °C, and the pinch closes to its minimum of
   15.0 K. The design is accepted at 670.6 kg/s for 7.4 h, with the same shares.
3. Look under **Through the night**. The town is lit until 02:27.

For your own plant, enter its numbers in the fields, and drag the rings at the ends of the curves.

## What is proved, and what is only tested

A **design** is the whole set of numbers that you've entered. **A rule below that's marked (proved) holds
for every design, and any other rule is only tested.** In short, the proofs cover the heat balance, the pinch, the
verdict, the least flow, the night, the cautions, and what an entry or a drag does to a design. They
stop at these places:

- The claims share their formulas and units with the code, so they don't show that the physics is right.
  Tests compare it with three designs that are worked out by hand, and with a separate model.
- No proof says that the page shows the proved figures, or that a control calls the proved rule. So
  it's only tested that what you type or drag takes effect.
- Typing is tested at random, beside a model of what counts as an entry. Drags and presses are tried in
  Chromium, with a mouse and with emulated touch. The browser's own Undo menu has only been tried by hand.
- Tests of the page's look don't see its pixels. They see the class that gives a color, and the style
  rule that backs the close-up's labels. They measure that rings and labels stay apart, down to 360
  pixels wide.
- The proofs about dragging, the graph's scale and Earlier designs are for calls that return. The
  balance, the shares, the pinch, the verdict, the least flow, the night, the cautions, a list's details,
  entering and keeping are also proved never to panic.

The examples aren't any real plant's data. The boiling data were written from memory of the steam
tables, and so were the equations that test them, to the nearest 0.1 K and within 0.4 kJ/kg. Check them
before you rely on them.

## The rules

### Heat and flow

Heat capacities are constant, there's no heat loss or pressure drop, and all of the hot tank's salt can
be used. The balance is worked in exact fractions, and rounded only to be shown.

- The salt loses the heat that the water gains, in each exchanger and in all three. The total megawatts
  equal both sides, each worked out from the entered numbers. (proved)
- The three shares total exactly 100%, and the exchangers' megawatts add up to the rounded total. Each is
  within 0.1 of its exact value. No megawatts are negative, and an exchanger that takes no heat has 0. (proved)
- The hours use exactly the salt in the tank, at the design's exact flow. They and the pinch are rounded
  down to a tenth, and the flow is rounded up. (proved)
- So the flow that's shown, or one that you entered, can be a little more than the exact flow, and
  pumping it would empty the tank sooner than the hours say.
- **Run the night** empties the tank at the exact flow, to the tonne, and the town is lit for exactly
  the tank's hours. "Lit until" is the minute in which it runs dry. A rejected design isn't run. (proved)
- That button can't be pressed for a rejected design, though a running clock can still be paused.
  Moving the time of night stops the clock.

### The pinch and the verdict

- The pinch is the salt's temperature less the water's, and the curves are nowhere closer, even between
  the kinks. It may be at either end as well as where boiling starts. In a tie, it's at the place
  nearest the cold end. (proved)
- A design is rejected exactly when its pinch or its salt is below the entered minimum, so just meeting
  one is enough. The minimum pinch is at least 0.1 K, and an accepted design's curves never touch. (proved)
- Pumping an accepted design's flow, as it's shown, keeps both minimums. (proved)
- If any Salt out, in tenths of a degree, would be accepted, the **least flow** is found. It's accepted,
  and no other Salt out is accepted with less. The advice gives its flow and its hours. (proved)
- If no flow is enough, the advice says how hot the salt must arrive.
- A rejected design still shows its figures, in gray.

### The graph

- You can drag a ring, by itself or by its label, or the salt's whole line. Escape cancels a drag, and
  so does leaving the tab. The arrow keys move a ring by a degree, or by a tenth with Shift.
- A ring changes only its own temperature. The line changes only its two ends, and keeps its flow. (proved)
- Salt out snaps to the least flow when it's dragged near it.
- The scale holds the curves, the reheat's line and the bands that show the minimum pinch. (proved)
- The rings' labels are in the margins, and a dotted line leads to Reheat in's. Rings that would cover
  each other stand side by side, each at its own temperature.
- A close-up follows the pinch, and its lines pass behind its two labels.

### Entering numbers

- A comma is a decimal mark. A space may go between groups of three digits before the mark, as in
  18 000. An entry with too many decimal places is refused, and not rounded.
- Each number but the salt flow has a range, such as 0 to 900 °C, which its field gives if an entry is
  outside it. The salt must cool, water must arrive at or below its boiling point, and steam must leave
  at or above it. A drag stops at these limits.
- Once it's been read, such a number is used exactly if it's within its limits, and is otherwise refused.
  The limits rule out nothing that a design can hold. (proved)
- It changes no other entered number, except that a boiling point that passes Water in or Steam out
  takes it along, just that far. (proved)
- Choosing a pressure is like entering its boiling point and its latent heat, so it leaves the heat
  capacities alone. A higher pressure has a higher boiling point and less latent heat. (proved)

### Entering a salt flow

The **Salt flow** field shows the design's flow, which isn't locked or saved. A later change to another
number leaves Salt out alone, and the flow follows.

- Entering the flow that's already shown changes nothing, and is never refused. (proved)
- Any other is too little if it's zero or less or the salt would leave below 0 °C, and too much if the
  salt would cool by less than 0.1 K. Both go by the exact temperature. The rest are taken, even if the
  design is then rejected. (proved)
- A new flow puts Salt out where that much salt would leave, rounded down to a tenth, and changes no
  other number and no caution. The flow that's then shown is no more than you entered. If the design is
  accepted, pumping what you entered keeps both minimums. (proved)
- The figures go by that Salt out, so on the power tower 700 becomes 699.8. The less the salt cools, the
  larger that step. A notice then gives both flows and the reason. It's proved that one is due exactly
  when the two differ, and its words are only tested.
- If you note the flow, move only Salt out and enter that flow again, it's never too little. If it's
  taken, the field shows that same flow, though Salt out and the verdict may not be what they were. (proved)

### Typing, and taking it back

What you type is used, or you're told that it wasn't, unless you take it back yourself.

- Typing is entered when you press Enter, leave the field or start a drag. Stray keys that you add to a
  number and delete again don't count as typing.
- A refused entry stays in its field, to be corrected. If the design changes first, the field goes back
  to the number in use, and a notice says that the entry wasn't used.
- Escape drops a field's typing and its refused entry, so leaving the field then enters nothing.
- Ctrl+Z takes back all of a field's typing, or if it has none, its refused entry. Redo brings neither
  back, and does nothing while there's typing. Otherwise Ctrl+Z and Ctrl+Shift+Z undo and redo the design,
  in a field or outside one. The Undo in the browser's own menu never changes the design.
- A drag goes on from where an entry left the design. Each is a step of Undo, and Escape cancels only
  the drag.
- A click that ends an entry lands, since the button doesn't move until it's let go. Sliding off a
  button or the Reheat box cancels the press, but the typing is entered all the same.

### Reheat

**Reheat** sends part of the steam back to the salt between turbines. The third exchanger then has two
**branches**, the superheater and the reheater, which together make the third share. The reheater's heat
is steam flow × part × capacity × rise.

- Ticking it adds Reheat in, Reheat out, the Reheated part in whole percent, and a heat capacity. They
  start at the boiling point, Steam out, 90% and 2.250, and nothing else changes. No entry adds reheat,
  and no boiling point moves it. (proved)
- Reheat out can't be below Reheat in, and unticking forgets all four numbers.
- The heat balances in each branch. All the salt divides between them in proportion to their heat, and
  leaves both at one temperature. If neither takes heat, the superheater gets it all. (proved)
- The branches' megawatts add up to the third share's, and are as close to exact as an exchanger's, with
  none negative and 0 for an idle one. Their salt flows are each rounded up, so together they may exceed
  the salt flow by 0.1 kg/s and no more. (proved)
- With reheat, the pinch may also be at the reheater's inlet, against the salt that enters the boiler, or
  at its outlet, against Salt in, even if it's idle. The curves are no closer inside it. In a tie the
  other places come first, and then the inlet. (proved)

### Cautions and doubt

A **caution** beside the verdict says that it rests on doubtful data. The water's and the steam's heat
capacity each belong to the boiling point at which they were last entered or confirmed. At any other,
that capacity is in **doubt**, and its field is marked. The examples have no doubt, and the salt's and
the reheat's capacities are never in it.

- A design has a caution for each capacity in doubt, and one if it boils above 373.9 °C, which can't be
  confirmed away. It has no others, so other boiling data are the engineer's own. (proved)
- Entering a capacity, even as the same number, ties it to the present boiling point. **They're still
  right** ties both, and changes no number. No other entry, pressure or drag changes which boiling point
  a capacity belongs to. (proved)
- Nothing that you take back or cancel settles a doubt.
- Doubt doesn't change the verdict, the pinch, the flow, the hours, any exchanger's heat or the least
  flow's Salt out. (proved)
- An accepted design can be kept and run, whatever its cautions.

### Kept and earlier designs

- You can keep an accepted design once, and never a rejected one. Keeping or removing one leaves the
  others as they were, in order. (proved)
- The table of kept designs compares their figures and their exchangers' size, UA, which is the heat
  that they pass for each kelvin of gap.
- Opening a link, an example or a kept design adds the one that it replaces to **Earlier designs**, which
  has no limit. The menu's last item clears it, and a notice then offers to put the designs back, behind
  any that have been added since.
- Adding a design loses no other, and it's then in the list unless it's an example. Clearing empties the
  list. Putting back loses none, old or new, and if none were added, their order is as it was. (proved)
- In both lists, an entry gives its four end temperatures, and is marked if it has a caution or reheat.
  Any two with the same ends also show one thing in which they differ, though there may be others.
- When two are found to look alike, both get a detail that tells them apart, and no detail is one that
  the whole list has in common. That's proved, but finding them is only tested.

### Saving, links and other tabs

- Your work is saved in the browser, and **Copy link** gives a link to the design. Changes to the design
  can be undone until you reload or change it in another tab.
- Doubt and reheat are part of a design, so they're saved, undone, linked to and listed with it. Links and
  saved work from older versions of the page still open, and have neither unless they mention it.
- Links and saved work are checked each time that they're read. A design is refused if a number is out of
  range or its ends are out of order, and the whole list of kept designs is refused if one is rejected.
- A link is also refused if it has only some of the reheat's numbers, or has been cut short. So its last
  number, the minimum pinch, has to be written with its decimal place. In a link that's written in another
  order, a cut can go unnoticed.
- A refused link gets a notice. Saved work that can't be read gets none, and the page opens on the power
  tower, or with that list empty.
- A **frozen tab** is one that the browser has paused, so it may not have heard of another tab's work. A
  change there is made to the newest saved design, but a capacity is entered or confirmed only for the
  boiling point on its screen. Entering the flow on its screen changes nothing, and a notice says if
  another tab has changed that flow.

## Limits

- The page is for plants, and a flow's one decimal place is too coarse for a small rig. There 0.42 kg/s shows
  as 0.5, which would empty the tank a sixth sooner. The advice can also name the very flow that's shown.
  With a Steam flow of 1 and a Salt out of 289, the power tower is rejected at 5.6 kg/s and is advised
  5.6 kg/s. **Use the least flow** mends it.
- A heat capacity is a mean over its range, but moving an end temperature raises no doubt. After a long
  move, check it yourself.
- A flow of 100,000 kg/s or more may not fit its field, and then ends in "…". The figures give it in full.
- Tonnes are shown with a comma, as in 18,000 t, which their field refuses.
- Typing that hasn't been entered isn't saved, so reloading or closing the tab may drop it.
- Thousands of earlier designs are slow to open if they share their end temperatures, since every pair is
  compared. That took about 2 s for 1,000 and 6 s for 3,000.
- A tab that's still running an older version of the page drops what it doesn't know, such as reheat or
  doubt, when it saves or opens a link. Reload old tabs after an update.

## The code

The code is in site/src, and each claim stands beside the function that it's about.

| For | Read these .stet files |
|-|-|
| A design and its numbers | design, setting, steam_table |
| Heat, flow and reheat | heat, shares, night |
| The pinch and the verdict | pinch, verdict, least_flow, wording |
| The graph | chart, handles, drag, axis |
| Entering a number or a flow | entry, pumping, quantity |
| Typing, and taking it back | keys, typing, presses |
| Cautions and lists | caution, shortlist, earlier, contrast |
| Saving, Undo and links | workbench, link |

The page tests share steps.tests and pointer.tests, and sessions.tests runs the example above. The spec
functions, model.tests, typing_model.tests, before_reheat.tests and the old saved texts in the tests
repeat the code on purpose, to check it. Don't merge them with it.

The page uses Stet's starter look, icons, menus, toasts, tooltips, shortcuts, extra/undo and
extra/data_table. It leaves out extra/zoomable, since a drag there pans the picture and here it moves a
temperature.
