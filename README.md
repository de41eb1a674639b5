# Salt and Steam Pinch

At a Moroccan solar plant, hot salt warms, boils and superheats water. This page draws both on a
graph of temperature against heat transferred, and finds the pinch, where they come closest. It
reports the salt flow, each exchanger's share of the heat and how long the hot tank will last.

It's written in Stet, whose pages are experimental. It has no server, and has been tried only in
Chromium.

    stet run --watch    # serves it locally
    stet prove          # proves its claims
    stet test           # runs its tests
    stet release        # writes the site to site/dist

## Using it

- Enter the heat capacities and boiling data, or start from an example. Choosing a pressure fills in
  the boiling point and the latent heat, but not the heat capacities.
- Drag any ring, by itself or by its label, or the salt's whole line. Escape cancels a drag. The arrow keys move a ring by
  a degree, or by a tenth with Shift.
- The rings' labels are in the margins, and a dotted line leads to Reheat in's. Rings that would cover
  each other stand side by side, each at its own temperature.
- The close-up's lines pass behind its two labels.
- **Salt out** snaps to the least flow that's allowed, and **Use the least flow** goes straight there.
- **Run the night** drains the hot tank, and shows when the town's lights go out. It can't be pressed
  for a rejected design, though a clock that's already running can still be paused.
- Keep accepted designs to compare them, or copy a link to one. Your work is saved in the browser,
  and changes to the design can be undone until you reload or change it in another tab.
- Opening a link, an example or a kept design puts the one that it replaces under **Earlier designs**.
  That list has no limit. Its last item clears it, and a notice then offers to put the designs back,
  behind any that have been added since.
- In both lists, an entry gives its four end temperatures. Any two with the same ends also show one
  thing in which they differ, though there may be others. A design with a caution is marked, and so
  is one with reheat.

## Typing, and taking it back

What you type is used, or you're told that it wasn't, unless you take it back yourself. A capacity's
caution is settled only by entering that capacity or confirming it, and never by anything that you take
back or cancel.

- Typing is entered when you press Enter, leave the field or start a drag.
- Escape drops whatever a field holds that hasn't been taken, refused or not. Leaving the field then
  enters nothing. Nor does it after you've added stray keys to a number and deleted them again.
- Ctrl+Z takes back all of a field's typing, or if it has none, its refused entry. Redo doesn't bring
  either back, and does nothing while there's typing. Otherwise Ctrl+Z and Ctrl+Shift+Z undo and redo the
  design, as they do outside a field. The Undo in the browser's own menu never changes the design.
- A drag goes on from where the entry left the design. The entry and the drag are a step of Undo each,
  and Escape cancels only the drag.
- Sliding off a button or the Reheat box cancels the press. If the press left a field, its typing is
  entered all the same. A click that ends an entry lands, since the button doesn't move until it's let go.

## Salt flow

The **Salt flow** field shows the design's flow. Entering another moves Salt out to where that much salt
would leave, and changes no other number and no caution.

- The flow isn't locked or saved. A later change to another number leaves Salt out alone, and the flow follows.
- Salt out is rounded down to a tenth, so the pinch never looks better than it is at the flow that was
  entered. The field and the figures then go by that Salt out, so the flow may be a little less than was
  entered, and the hours that much longer. On the power tower, 700 becomes 699.8. The less the salt
  cools, the larger that step.
- If a flow is taken and the field then shows another, a notice gives both, and the reason.
- A flow is refused as too little if it's zero or less, or the salt would leave below 0 °C, and as too
  much if the salt would cool by less than 0.1 K. Both go by the exact temperature. Any other is taken,
  even if the design is then rejected.
- Entering the flow that's already shown changes nothing, and is never refused. In a frozen tab,
  that's the flow on its screen, and a notice says if another tab has changed it. Any other is entered in
  the newest saved design.

## Reheat

**Reheat** sends part of the steam back to the salt between turbines. It adds Reheat in and Reheat out,
the Reheated part, in whole percent of the steam flow, and a heat capacity.

- They start at the boiling point, Steam out, 90% and 2.250, and unticking forgets them. Reheat out
  can't be below Reheat in. A new boiling point neither moves them nor puts the capacity in doubt.
- The reheater's heat is steam flow × part × capacity × rise. It stands beside the superheater, and the
  two make up the third share. The hot salt divides between them in proportion to their heat, and
  leaves both at one temperature. If neither takes heat, the superheater gets it all.
- The pinch may be at the reheater's inlet, against the salt that enters the boiler, or at its outlet,
  against Salt in, even if it's idle. In a tie the other places come first, and then the inlet.
- Each branch's salt flow is rounded up, so together they may exceed the salt flow by 0.1 kg/s.
- Reheat is part of the design, so it's saved, undone, linked to and listed with it. Links and saved
  work that don't mention it have none. A link with only some of its numbers is refused.

## Cautions

A caution beside the verdict says that it rests on doubtful data. It changes no figure and no verdict,
and an accepted design can still be kept and run.

- The water's and the steam's heat capacity each belong to the boiling point at which they were last
  entered or confirmed. At any other, that capacity is in doubt, and its field is marked. Enter it
  again, even as the same number, or press **They're still right** to confirm both.
- Doubt is part of the design, so it's saved, undone, linked to and listed with it. Examples have
  none, and nor do links and saved work that don't mention any.
- Moving only an end temperature raises no doubt, though a capacity is a mean over its range. After a
  long move, check it yourself.
- A boiling point above 373.9 °C is taken, with a caution that can't be confirmed away. Other boiling
  data are the engineer's own.

## Its rules

The balance is worked in exact fractions. The rules in these tables are **proved** for every design
that can be entered.

The hours and the night go by the design's exact flow. The flow that's shown, or one that you entered,
can be a little more, and pumping that would empty the tank sooner than the page says.

| Heat and flow | In site/src |
|-|-|
| The heat lost by the salt equals the heat gained by the water, in each exchanger and in all three. | heat.stet |
| The same holds in each of the two branches, the superheater and the reheater. All the salt takes one or the other, and leaves both at one temperature. A branch that takes no heat gets no salt, unless neither takes any. | heat.stet |
| Each branch's salt flow is rounded up, and together they're at most 0.1 kg/s above the flow that's shown. | heat.stet |
| The total megawatts equal both the water's gain and the salt's loss, each worked out from the entered numbers. | heat.stet |
| The tank's hours use exactly the salt that it holds. | heat.stet |
| The hours and the pinch are rounded down to a tenth, and the salt flow is rounded up. | heat.stet, pinch.stet |
| The three rounded shares total exactly 100%, and each is within 0.1 of its exact value. | shares.stet |
| The exchangers' megawatts add up to the rounded total, and the two branches' add up to the third share's. Each is within 0.1 MW of its exact value and is never negative. One that takes no heat has 0. | shares.stet |
| At night the hot tank empties at the salt's flow, to the tonne, and the town is lit for exactly the tank's hours. "Lit until" gives the minute in which it runs dry. A rejected design isn't run. | night.stet |

| The pinch and the verdict | In site/src |
|-|-|
| The pinch is the salt's temperature less the water's, and the curves are nowhere closer, even between the kinks or inside the reheater. | pinch.stet, heat.stet |
| In a tie, the pinch is at the place nearest the cold end, with the reheater's two ends counted last. Without reheat, it's never in the reheater. | pinch.stet |
| A design is rejected exactly when its pinch or its salt is below the entered minimum. An accepted design's curves never touch. | verdict.stet |
| Pumping an accepted design's flow, as it's shown, keeps the pinch and the salt at or above their minimums. | verdict.stet |
| A design without reheat gets the same verdict as it did before the page had reheat. | verdict.stet |
| If any Salt out, in tenths of a degree, would be accepted, the least flow is found. It's accepted, and no other Salt out is accepted with less. The advice gives its flow and its hours. | least_flow.stet, wording.stet |

| Entering a salt flow | In site/src |
|-|-|
| Entering the flow that's already shown changes nothing. | pumping.stet, entry.stet |
| Any other flow is refused as too little if it's zero or less or the salt would leave below 0 °C, and as too much if the salt would cool by less than 0.1 K. The rest are taken. | pumping.stet, entry.stet |
| A new flow puts Salt out where that much salt would leave, rounded down to a tenth. It changes no other number and no caution. | pumping.stet, entry.stet |
| The flow that's then shown is no more than you entered. If the design is accepted, pumping what you entered keeps the pinch and the salt at or above their minimums. | pumping.stet |
| Once a flow is taken, there's a notice to give exactly when the design's flow, as it's shown, is a different one. Its words, and that the page shows it, are only tested. | entry.stet |
| If you note the flow, move only Salt out, and enter that flow again, it's never refused as too little. If it's taken, the field shows that same flow. Salt out and the verdict may not be what they were. | pumping.stet |

| Other changes to a design | In site/src |
|-|-|
| Any other number that's entered is used exactly if it's within its field's limits, and is otherwise refused. The limits rule out nothing that a design can hold. | entry.stet, setting.stet |
| Such an entry changes no other entered number, except that a boiling point that passes Water in or Steam out takes it along, just that far. | design.stet, setting.stet |
| Choosing a pressure is like entering its boiling point and its latent heat. A higher pressure has a higher boiling point and less latent heat. | steam_table.stet |
| New reheat starts at the boiling point, Steam out, 90% and 2.250, and changes nothing else. No entry adds reheat, and no boiling point moves it. | design.stet, setting.stet |
| Dragging a ring changes only that temperature. Dragging the salt's line changes only its two ends, and keeps its flow. | drag.stet |
| The graph's scale holds the curves, the reheat's line and the minimum pinch's bands. | axis.stet |

| Cautions and lists | In site/src |
|-|-|
| The water's and the steam's heat capacity each belong to a boiling point, and a new boiling point, a pressure or a drag doesn't change which. Entering one ties it to the present boiling point, and no other entry does. Confirming ties both, and changes no number. | design.stet, setting.stet, steam_table.stet, drag.stet |
| A design has a caution for each capacity that belongs to another boiling point, and one if it boils above 373.9 °C. It has no others. | caution.stet |
| A capacity's caution doesn't change the verdict, the pinch, the flow, the hours, any exchanger's heat or the least flow's Salt out. | caution.stet |
| An accepted design can be kept, once, and a rejected one never is. Keeping or removing one leaves the others as they were, in order. | shortlist.stet |
| Adding a design to Earlier designs loses no other. It's then in the list, unless it's one of the examples. | earlier.stet |
| Clearing Earlier designs empties the list. Putting them back loses none of them, nor any that were added since. If none were added, their order is as it was. | earlier.stet |
| When two listed designs are found to look alike, both get a detail that tells them apart. No detail is given that the whole list has in common. | contrast.stet |

The proofs stop at these, which are **only tested**:

- That the formulas and their units are the right physics, since the claims share them with the code.
  They're compared with three designs that are worked out in samples.tests, and on generated designs
  with a separate model, in model.tests.
- That the figures without reheat are as they were. before_reheat.tests has the old page's totals for
  2,000 designs.
- All that the page draws and says, including that it shows the proved figures and that each control
  calls the proved rule. So no proof says that what you type or drag takes effect.
- All of "Typing, and taking it back". typing_model.tests uses every field at random, beside a model of
  what counts as an entry. Drags and presses after typing are tried in Chromium, with a mouse and with
  emulated touch. The browser's own Undo menu has only been tried by hand.
- How the page looks. For a color, such as a rejected design's gray, the tests see the class and
  not the style sheet. That rings and labels stay apart is measured in Chromium, down to 360 pixels wide.
  For the close-up's labels, the tests see that they have a background, and not the pixels.
- The temperature at which the salt must arrive, when no flow is enough.
- Turning a pointer's travel into degrees, the snap to the least flow, reading a typed number, each
  field's range, the words of a refusal, and writing a minute as a time of day.
- Undo, saving, links, two tabs at once, and that doubt and reheat go along through each of them. Also
  that a design that's replaced is added to Earlier designs, and the order of those that are put back
  behind newer ones.
- Finding which listed designs look alike, and that the rest read differently, by their end
  temperatures or their reheat.
- The exchangers' size (UA).
- The boiling data's values. They agree with equations for saturated water, to the nearest 0.1 K and
  within 0.4 kJ/kg.
- That dragging, scaling the graph and changing the earlier designs never panic. Their proofs are
  about calls that return. The balance, the shares, the pinch, the verdict, the least flow, the night,
  the cautions, a list's details, entering and keeping are proved not to.

What comes from a link or from the browser's storage is **checked at run time**. A design is refused
if a number is out of range or its ends are out of order. The whole list of kept designs is refused if
one of them is rejected. A refused link gets a notice, and refused saved work doesn't.

## Where the brief was silent

- The pinch is the smallest gap anywhere, so it may be at either end as well as where boiling starts.
- A design that just meets a minimum is accepted. The minimum pinch is at least 0.1 K.
- The engineer also enters the steam flow and the tonnes in the hot tank, all of which can be used.
- Heat capacities are constant, and there's no heat loss or pressure drop.
- Water arrives at or below its boiling point, and steam leaves at or above it. A drag stops there,
  and an entry beyond it is refused. Moving the boiling point past an end takes that end along.
- The pinch and the hours are rounded down and the flow is rounded up, so they never look better than
  they are. The hours go by the exact flow.
- It's for plants, so flows have one decimal place. That's too coarse for a small rig: 0.42 kg/s shows
  as 0.5, and pumping 0.5 would empty the tank a sixth sooner than the hours say.
- A rejected design still shows its figures, in gray, but isn't run through the night.
- A comma is a decimal mark. An entry with too many decimal places is refused, and not rounded.
  A space may go between groups of three digits, before the decimal mark, as in 18 000.
- A refused entry stays in its field, to be corrected. If the design changes first, the field goes
  back to the number in use, and a notice says that the entry wasn't used.
- A copied link that's been cut short is refused. So its last number, the minimum pinch, has to be
  written with its decimal place. In a link that's written in another order, a cut can go unnoticed.
- Each number but the salt flow has a range, such as 0 to 900 °C, which its field gives if an entry is outside it.
- The examples aren't any real plant's data. The boiling data were written from memory of the steam
  tables, and so were the equations that test them. Check them before you rely on them.

## Limits

- Thousands of earlier designs are slow to open, if they share their end temperatures, since every pair
  is compared. That took about 2 s for 1,000 and 6 s for 3,000.
- A typed flow rounds Salt out down, and the hours go by the design's flow and not by the one that you
  typed. So they can promise a little too much.
- Entering the flow that's shown changes nothing, even where a small rig's advice names that same flow.
  With a Steam flow of 1 and a Salt out of 289, the power tower is rejected at 5.6 kg/s, and the advice is
  5.6 kg/s. **Use the least flow** mends it.
- A flow of 100,000 kg/s or more may not fit its field, and then ends in "…". The figures give it in full.
- Saved work that can't be read gets no notice. The page opens on the power tower, or with that list empty.
- Tonnes are shown with a comma, as in 18,000 t, and the fields refuse one there. Type 18000 or 18 000.
- Typing that hasn't been entered isn't saved, so reloading or closing the tab may drop it.
- A tab that's still running an older version of the page drops what it doesn't know, such as reheat or
  doubt, when it saves or opens a link. Reload old tabs after an update.

## Stet's parts

The page uses the starter's look, icons, menus, toasts, tooltips, shortcuts, extra/undo and
extra/data_table. It leaves out extra/zoomable, since a drag there pans the picture and here it moves
a temperature. A close-up follows the pinch instead.
