# Reviews

## 2027-01-08, after "One more candle"

One small bug was found, and none in the game's rules. Roads are given as compass directions.

### The bug

**When a save fails, the notice covers the game's buttons, and its own button looks blank.**

- **Input:** fill the site's local storage, open Crumb Common in a window 1366 by 768 or 390 by 800, and draw a street.
- **Right answer:** "Your changes couldn't be saved on this device." appears with a Dismiss button that can be read, since that's how to get rid of it.
- **What it did:** the label "Dismiss" is white on white, rgb(252, 250, 246) on rgb(255, 254, 250), so the button is an empty box. The notice lies over Hint, Undo, Rub out and March!, and was still there after ten seconds. At 1366 by 768, a click on the middle of March! didn't march. Pressing the empty box does clear the notice.

### For the owner to decide

Each of these was seen on the page. README.md already names the gap, except for the last.

1. **"One more candle" is sometimes missing, with no reason given.** The ticket offers it after every blast. Win Little Knocking by NEEEESSWWSEE, and it isn't there, so a new player's first win never shows it. It also goes in every other town once the cake has as many candles as the star takes breaths.
2. **Hints give the star away on a bigger cake.** Win Crumb Common by EESSSENNNEESWSSEN, add a candle, and take every hint. The dots are the 7-breath road, though the cake needs 6 and a 6-breath road exists.
3. **KNOWNS is called nonsense.** In surprise party 45, SSESSW ends with "Nobody here has heard of KNOWNS." Many players will know it from "known knowns".
4. **LIMES and TALES count, though each spells a second, rare word whose E is heard:** a Roman frontier ("LYE-meez") and a summons for jurors ("TAY-leez"). README.md says that no word is said in two ways. They earn a breath in party 31 by EEESE, and in party 107 by EEEESEESWWWWSSEEEN. This is from memory, with no dictionary at hand.
5. **A road can be lost for good.** Rub out a winning road, open another town and come back: the road is gone, and Undo is off. Or draw EE in Crumb Common and leave that town, win its star in a second tab, and go back in the first. It still shows EE, and one more street replaces the star's saved road. The win and the star are kept both times.
6. **After a flag is touched, the right arrow changes towns.** After a click, it draws. On a tablet with a keyboard, touch Crumb Common's flag and press the right arrow, and Gnome Green opens.

### What was tried, and was right

- **The towns.** A separate model walked every road in all 128, some 3.3 million. Each star is its town's biggest blast, and none needs KOB, WITHE or BUTLE. Both word lists were read through, and a search for rude words among the 5,975 spellings that the notebook can pencil in found none.
- **The whole game, in Chromium.** All 128 were won with a star by Next party alone, on every cake from the first to the biggest. The candles, invitation, balloons and caption agreed each time, and the tally outlasted a reload.
- **Doing things twice, or in the middle of others.** Double clicks and taps on March!, Stop, Skip ahead and the three closing buttons; keys in both dialogs; leaving during a parade; Stop during a blast; drags that leave the map; and the keyboard alone. Over 2,500 random steps with reloads, the cake had the right candles, and the drawn road was as long as the saved one.
- **Saves** that were cut short, out of range or edited by hand.
- **Pictures** of a phone, of reduced motion with dark mode, and of the cake with 12 candles.

Sound and other browsers weren't tried.

## 2027-01-08, a second look

The program is the same as above, so that review's findings still stand. This one found two more bugs, both of which mainly hurt phones, and none in the game's rules. Everything on the page was seen in the released build, in Chromium. Touch was emulated, with no real phone.

### The bugs

**1. On a short touch screen, tapping a flag doesn't open its town.**

- **Input:** in a new browser with a touch screen 375 by 553, tap the B flag.
- **Right answer:** Crumb Common opens, as it does for a tap at 390 by 800, or a mouse click at 375 by 553. The flags are the only way to choose a town, and README.md says that the ninth leads to the surprise parties.
- **What it did:** the page scrolled down 70 pixels, and Little Knocking stayed open. Scrolling back and tapping again did the same, and so did every other flag. So a finger can't go back to a town, or reach the surprise parties without winning all eight.
- **Other sizes:** it's the same at 320 by 568, 360 by 600 and 900 by 700. At 360 by 640 and 375 by 628, the B flag works from Little Knocking, but not from surprise party 5. On a phone held sideways, 844 by 390, the first tap fails, and a second works after scrolling back.

**2. With the page scrolled down to the notebook, going back to a corner gives the wrong road.**

- **Input:** on a touch screen 390 by 800, draw SSSENNNESSSENNNEESWSSEN in Crumb Common. Swipe to the foot of the page, where the whole map and all the words are in view. Press the bottom left corner, and let the finger move one pixel before lifting it.
- **Right answer:** the road is SSS, as it is when the page isn't scrolled. README.md says that going back to a corner keeps just the road up to it.
- **What it did:** the map jumped 148 pixels under the finger, and the road became S, which was saved. A perfectly still tap gives SSS, though the map still jumps. Pressing there and tracing ENN where those streets had been gives SEN, and not SSSENN. Undo brings the old road back.
- **It can add streets too, and with a mouse.** In a window 1366 by 650, draw the star's road in party 113, and scroll to the foot. Press the corner that SEESE leads to, and move one pixel. The road becomes SEESEN. By touch at 390 by 800, it becomes SEESENNNN.

### For the owner to decide

README.md already names the last two gaps.

1. **Pressing a red arrow usually does nothing.** The arrows pulse, and a refused step says "Follow a red arrow", so they look like things to press. Along the hinted roads of the eight towns, a click on the arrow's middle drew the street 37 times out of 161. In Crumb Common, the first arrow east works, and the first arrow south does nothing and says nothing. README.md only promises that corners can be tapped.
2. **On a phone held sideways, the closing picture scrolls away.** At 844 by 390, march EESSSENNNEESWSSEN in Crumb Common, and scroll so that the whole picture shows. As the parade ends, the page scrolls itself, and leaves only the bottom third of the picture, without the shout or the candles.
3. **A win can be lost after its flag has shown it.** Win Little Knocking, win Crumb Common 12 seconds later, and kill the browser 10 seconds after that. Only the first win is there on reopening. When a script made two tabs win different parties in the same instant, one win was lost in all 10 tries, though a player could hardly do that.
4. **Wins that can't be read vanish without a word.** Win two towns, cut the last character off `blasts` in local storage, and reload. No flag is won, and the page doesn't say why. The old text is kept as `blasts.unread`, but the page offers no way back to it.

### What was tried, and was right

- **Losing.** 3,860 roads were marched on the page and skipped to the end, one for each way to lose with each last word, in all 128 towns. The caption, breaths, picture, marchers' word and buttons agreed with a separate model each time, and none saved a win.
- **Sound,** measured at the browser's audio output. A whole parade sounds and doesn't clip. Mute cuts off a blast, which doesn't come back on unmuting, and Stop ends the drum. The voice is asked for the right word, but nobody listened to it.
- **Storage that's blocked,** where a town can still be won, and **Back** to a page that was left while another tab won, which keeps both tabs' wins.
- **The keys** after the focused button is disabled or the margin is clicked, and a parade that ends behind the open help.
- **Widths** from 312 to 1,400 pixels, where party 113 never scrolls sideways, and pictures in high contrast.
- **The planner,** with README.md's two commands and with odd arguments. All 24 towns that it proposed have the winning road, star road and biggest blast that it printed.

Other browsers and screen readers weren't tried.
