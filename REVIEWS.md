# Reviews

## 2027-01-08, after "One more candle"

One small bug was found, and none in the game's rules. Roads are given as compass directions.

### The bug

**When a save fails, the notice covers the game's buttons, and its own button looks blank.**

- **Input:** fill the site's local storage, open Crumb Common in a window 1366 by 768 or 390 by 800, and draw a street.
- **Right answer:** "Your changes couldn't be saved on this device." appears with a Dismiss button that can be read, since that's how to get rid of it.
- **What it did:** the label "Dismiss" is white on white, rgb(252, 250, 246) on rgb(255, 254, 250), so the button is an empty box. The notice lies over Hint, Undo, Rub out and March!, and was still there after ten seconds. At 1366 by 768, a click on the middle of March! didn't march. Pressing the empty box does clear the notice.

### For the owner to decide

Each of these was seen on the page. README.md already names the gap, except for the last.

1. **"One more candle" is sometimes missing, with no reason given.** The ticket offers it after every blast. Win Little Knocking by NEEEESSWWSEE, and it isn't there, so a new player's first win never shows it. It also goes in every other town once the cake has as many candles as the star takes breaths.
2. **Hints give the star away on a bigger cake.** Win Crumb Common by EESSSENNNEESWSSEN, add a candle, and take every hint. The dots are the 7-breath road, though the cake needs 6 and a 6-breath road exists.
3. **KNOWNS is called nonsense.** In surprise party 45, SSESSW ends with "Nobody here has heard of KNOWNS." Many players will know it from "known knowns".
4. **LIMES and TALES count, though each spells a second, rare word whose E is heard:** a Roman frontier ("LYE-meez") and a summons for jurors ("TAY-leez"). README.md says that no word is said in two ways. They earn a breath in party 31 by EEESE, and in party 107 by EEEESEESWWWWSSEEEN. This is from memory, with no dictionary at hand.
5. **A road can be lost for good.** Rub out a winning road, open another town and come back: the road is gone, and Undo is off. Or draw EE in Crumb Common and leave that town, win its star in a second tab, and go back in the first. It still shows EE, and one more street replaces the star's saved road. The win and the star are kept both times.
6. **After a flag is touched, the right arrow changes towns.** After a click, it draws. On a tablet with a keyboard, touch Crumb Common's flag and press the right arrow, and Gnome Green opens.

### What was tried, and was right

- **The towns.** A separate model walked every road in all 128, some 3.3 million. Each star is its town's biggest blast, and none needs KOB, WITHE or BUTLE. Both word lists were read through, and a search for rude words among the 5,975 spellings that the notebook can pencil in found none.
- **The whole game, in Chromium.** All 128 were won with a star by Next party alone, on every cake from the first to the biggest. The candles, invitation, balloons and caption agreed each time, and the tally outlasted a reload.
- **Doing things twice, or in the middle of others.** Double clicks and taps on March!, Stop, Skip ahead and the three closing buttons; keys in both dialogs; leaving during a parade; Stop during a blast; drags that leave the map; and the keyboard alone. Over 2,500 random steps with reloads, the cake had the right candles, and the drawn road was as long as the saved one.
- **Saves** that were cut short, out of range or edited by hand.
- **Pictures** of a phone, of reduced motion with dark mode, and of the cake with 12 candles.

Sound and other browsers weren't tried.
