# Reviews

## 2027-01-09, at 45afc02

**Tried, in Chromium with the software GPU:** two tabs with different setups, two tabs filling the log past 20, reloads, full storage, K from each kind of control, a drag that ends off the canvas, a double press on a point's Remove, a half-typed field, "Roast again" and then Undo, a lid that blocks the pour, phones upright and sideways, and 300 random steps. **Without the page:** 36 roasts from 180 to 350 °C, and 40 with walls, jets and knocks added at random, each of which emptied onto the tray when it was dropped. Nothing panicked. Reading the code, I found nothing wrong in the knock's moves, the profile's values, the scores or the log. Sound and a real GPU weren't tried.

### Bugs

Both lose a chamber and a profile that the player made. README.md says "If several tabs are open, it keeps the setup that was changed last."

**1. "New batch" in one tab erases the setup that was made in another.**

- Input: In tab A, switch on "Use profile", move Heat to 300 °C, press "Drop the batch" and wait for the score. Open tab B, choose Twins, draw a wall, press "Add point" twice, and close it. In A, press "New batch", and reload.
- Right: The page opens with B's setup: Twins with the wall, and three points. That was the player's last change, and in A they only asked for a batch. If A hasn't taken over from its profile, "New batch" does leave B's setup alone, as session.tests expects.
- Seen: It opens with A's Fountain and its one point. B's walls, jets and profile are gone, with no warning and no Undo.

**2. A knock in a tab that's still touring erases the setup that was made in another.**

- Input: In a browser that has kept nothing, open tabs A and B. In A, choose Twins, draw a wall, press "Add point" twice, and close it. In B, press K at 0:02, and reload.
- Right: The page opens with A's setup. A knock changes no wall, jet, setting or point, and README.md says that it leaves the setup alone. In a tab that isn't touring, it does.
- Seen: It opens with the tour's plain Fountain, at 80% and 270 °C, with one point. A's walls, jets and profile are gone, with no warning and no Undo.

### For the owner to decide

These follow README.md or a ticket, but could hurt a player. I saw each one.

- **A small change in an old tab replaces all of a newer setup.** With Twins and a two-point profile made in tab B, moving tab A's blower from 80% to 79% keeps A's Fountain and its one point in their place. Should a tab take up another's changes, or keep only the part that it changed?
- **"Roast again" throws away the present profile for good.** Add four points, press "Roast again" on an older entry, and then Undo. The profile has one point. Undo only covers the chamber, and nothing asks first.
- **Choosing the next roast too early spoils this one's entry.** In the opening roast's setup, press Dark while the button says "Dropping…". The batch that was dropped at Medium, and would have had 75 and "A good cup", is logged for good as 55, Dark, "Lighter than you were aiming for." It isn't marked "Changed by hand".
- **A shut jet that's sealed in hides every other warning.** In Twins at 54% and 300 °C, stack two spare jets outside the walls, with their valves at 0%. The advice says only "A jet is sealed in" for the whole roast, while 304 beans scorch.
- **A knock doesn't bring beans up to a higher jet,** though its ticket says that it jogs every bean toward one. In Bucket with the jet raised to row 30, a knock at 0:05 raised none of the 382 beans below the target, and moved 37 sideways. The brief's rule on rising forbids it, so the two conflict.
- **On a phone of 375 by 667, Knock is below the first screen,** as "Drop the batch" is. Scrolling to it takes the top of the machine out of view.
