# Reviews

## 2027-01-09, at 45afc02

**Tried, in Chromium with the software GPU:** two tabs with different setups, two tabs filling the log past 20, reloads, full storage, K from each kind of control, a drag that ends off the canvas, a double press on a point's Remove, a half-typed field, "Roast again" and then Undo, a lid that blocks the pour, phones upright and sideways, and 300 random steps. **Without the page:** 36 roasts from 180 to 350 °C, and 40 with walls, jets and knocks added at random, each of which emptied onto the tray when it was dropped. Nothing panicked. Reading the code, I found nothing wrong in the knock's moves, the profile's values, the scores or the log. Sound and a real GPU weren't tried.

### Bugs

Both lose a chamber and a profile that the player made. README.md says "If several tabs are open, it keeps the setup that was changed last."

**1. "New batch" in one tab erases the setup that was made in another.**

- Input: In tab A, switch on "Use profile", move Heat to 300 °C, press "Drop the batch" and wait for the score. Open tab B, choose Twins, draw a wall, press "Add point" twice, and close it. In A, press "New batch", and reload.
- Right: The page opens with B's setup: Twins with the wall, and three points. That was the player's last change, and in A they only asked for a batch. If A hasn't taken over from its profile, "New batch" does leave B's setup alone, as session.tests expects.
- Seen: It opens with A's Fountain and its one point. B's walls, jets and profile are gone, with no warning and no Undo.

**2. A knock in a tab that's still touring erases the setup that was made in another.**

- Input: In a browser that has kept nothing, open tabs A and B. In A, choose Twins, draw a wall, press "Add point" twice, and close it. In B, press K at 0:02, and reload.
- Right: The page opens with A's setup. A knock changes no wall, jet, setting or point, and README.md says that it leaves the setup alone. In a tab that isn't touring, it does.
- Seen: It opens with the tour's plain Fountain, at 80% and 270 °C, with one point. A's walls, jets and profile are gone, with no warning and no Undo.

### For the owner to decide

These follow README.md or a ticket, but could hurt a player. I saw each one.

- **A small change in an old tab replaces all of a newer setup.** With Twins and a two-point profile made in tab B, moving tab A's blower from 80% to 79% keeps A's Fountain and its one point in their place. Should a tab take up another's changes, or keep only the part that it changed?
- **"Roast again" throws away the present profile for good.** Add four points, press "Roast again" on an older entry, and then Undo. The profile has one point. Undo only covers the chamber, and nothing asks first.
- **Choosing the next roast too early spoils this one's entry.** In the opening roast's setup, press Dark while the button says "Dropping…". The batch that was dropped at Medium, and would have had 75 and "A good cup", is logged for good as 55, Dark, "Lighter than you were aiming for." It isn't marked "Changed by hand".
- **A shut jet that's sealed in hides every other warning.** In Twins at 54% and 300 °C, stack two spare jets outside the walls, with their valves at 0%. The advice says only "A jet is sealed in" for the whole roast, while 304 beans scorch.
- **A knock doesn't bring beans up to a higher jet,** though its ticket says that it jogs every bean toward one. In Bucket with the jet raised to row 30, a knock at 0:05 raised none of the 382 beans below the target, and moved 37 sideways. The brief's rule on rising forbids it, so the two conflict.
- **On a phone of 375 by 667, Knock is below the first screen,** as "Drop the batch" is. Scrolling to it takes the top of the machine out of view.

## 2027-01-09, again, at c24f03c

This looked where the review above didn't. No code has changed since, so its bugs still stand.

**Tried, in Chromium with the software GPU, by mouse, key and touch events:** jets that overlap, no jets, strokes that build nothing, hairline gaps, Undo between other edits, a double press on "Remove jet", Enter held on buttons, K in capitals, the order of Tab, the points' sliders, a cancelled touch, a random profile of eight points against a model, a roast of 15 minutes and Compare on it, "Roast again" after a reload, leaving the page and coming back while another tab logs, four damaged setups, and widths from 320 to 2560. **Without the page:** the advice through 40 roasts at 45% to 100%, each chamber with ten batch numbers, and up to four jets at full blower through a hole of one cell. Nothing panicked, the air stayed finite, and nothing that was saved was lost. Sound, a real GPU and a real phone weren't tried.

### Bugs

All three are smaller than the two above. Each input starts in a browser that has kept nothing.

**1. Opening one jet's valve a little stops another jet that it overlaps.**

- Input: Pause during the pour. With Jets, press an empty place, and drag the new jet exactly onto Fountain's. Set its valve to 5%, and go on to 0:30.
- Right: The beans roast at least as well as with that valve shut, when they're at 172 °C and 90% are circulating. The first jet is still at 100% and isn't sealed in, and README.md says that each blows in proportion to its own valve. Refusing the overlap would also do.
- Seen: The beans are at 23 °C, and 0% are circulating. The advice is "Many beans are lying still. Try more air, or steeper walls.", with nothing about the jets.

**2. When the blower has emptied the chamber, the advice is to try more air.**

- Input: Move Blower to 100% during the opening pour, and watch from 0:32 to 0:35.
- Right: Anything but that. No bean is lying still, and too much air is what lost the batch.
- Seen: "Many beans are lying still. Try more air, or steeper walls.", beside "In chamber 0" and "On tray 478". It's the last advice before the score of 0. Twins, Chimney and Wave end the same way at 100%, which I saw without the page.

**3. A press that builds no wall marks the batch "Changed by hand", and empties Redo.**

- Input: Press Medium during the opening pour. At 0:10, with Draw, click once in the middle of the window, two cells above the dashed line, where nothing can be built. Wait for the score.
- Right: The entry isn't marked, as it isn't after a click four cells above the line. No wall, jet or setting changed, and the log's ticket says that a batch is logged "with what really happened to it".
- Seen: The roast is the untouched one, with 12, 93, 245, 126 and 4 beans and a score of 75, but its entry says "Changed by hand" for good. The click also becomes a step of Undo. So after drawing a wall and undoing it, such a click leaves no way to redo the wall.

### For the owner to decide

I saw each of these too.

- **A gap far narrower than a bean can drain the whole batch.** Clear Fountain's walls, and rule a mirrored funnel that ends a third of a cell from the jet, about 3 pixels at 1280 by 800. The beans, some 10 pixels wide, stream through it, drawn over the wall and the jet, and all 480 are lost. The advice does warn of a leak. Should a gap be drawn as wide as it acts?
- **Undo moves the Valve and Aim sliders to the first jet.** In Twins, press "Next jet", and on Valve press Left, Ctrl+Z and Left. The first jet ends at 99%, and the second at 100%. Only the outline in the picture shows the switch.
- **Undo after "Roast again" can bring back a chamber that it didn't replace.** Choose Twins, drop the batch, press "Roast again" on its entry, and then Undo. The new batch is now in Fountain, at Twins' settings. The chamber was the same, so Undo took back the change before. The ticket says "Undo brings back the chamber that it replaced."
- **On a phone, a swipe to scroll draws a wall if it starts on the machine,** and that ends the tour for good. At 844 by 390 the canvas is all of the first screen below the title. A swipe doesn't scroll even from its empty sides, so only the title leads to the controls.
