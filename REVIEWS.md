# Reviews

## 2027-01-08, after the clerk's round figures (3e385ab)

**No bug found.** A plan below is its throw angle, throw speed, exit time, exit position, exit angle and exit speed.

### What was tried

- **The built page, in Chromium.** I followed the clerk to the end from 84 random plans, in all seven rounds. In all 537 offers, Apply gave the note's figures, its promised mismatch and its green path.
- **The physics.** A separate small-step model gave the page's mismatch on those 621 plans, to within 1% or 1 cm. Seven needed a finer step, and then agreed exactly. Another 2.1 million runs, many with dials at their ends, all finished with no parcel inside the other. None of the one in seven that I sampled was inside a bumper.
- **The clerk's rules,** from 2,800 plans, a third with random pins. No offer was worse or moved a pinned dial. With no pins it always closed the loop, in at most 10 offers.
- **Doing things twice:** double clicks or taps on Assist, Apply and No thanks at nine screen sizes, and on Skip and Next round. Also shortcuts behind a dialog, and 18 odd typed settings.
- **Two real tabs:** a long drag in one while the other was hidden or slowed tenfold, a frozen tab, and a page brought back by Back. No plan, postmark or step to undo was lost.
- **Ten kinds of damaged save,** such as one cut short, doubled or with a list renamed. I didn't try a killed browser or full storage.

### For the owner to decide

Each was seen in the built page. README.md allows them all, but they could hurt or puzzle a player.

1. **About a quarter of offers aren't in round figures** (1,474 of 6,153). This is README.md's open question. In round 7, press Assist, Apply and Assist: it offers "Throw speed 300 cm/s → 308 cm/s". In round 5, from 32.6°, 220 cm/s, 0.94 s, −54 cm, 10.0°, 400 cm/s, it offers 30.0°, 223 cm/s, 0.99 s, −72 cm, 18.8°, 405 cm/s, which is the fussy advice that the ticket complains of. The note doesn't say why.
2. **With two dials unpinned, the clerk can give up when one of them would win.** In round 5, set 21.4°, 300 cm/s, 0.91 s, −43 cm, 26.2°, 427 cm/s (114%), and pin all but the two speeds. Assist says "The clerk found nothing better with those dials pinned", which suggests taking a pin out. But pin Exit speed too, and it offers "Throw speed 300 cm/s → 250 cm/s", for a first-class 24%. It's rare: one unpinned dial would have closed the loop in 6 of 1,477 random cases where the clerk gave up on an open one.
3. **One wrong digit in a saved postmark removes it with no warning.** Save round 1's postmark for 12.0°, 404 cm/s, −0.28 s, 21 cm, 1.1°, 382 cm/s, and change its `"speed":404` to `104`. The album opens one short, with no warning and no "progress.unread". README.md says that this can't be noticed, but only closed loops are ever saved as postmarks.
4. **Damage to a name can cost pieces that are whole.** Change `"best"` to `"bust"`, or just delete the colon after it, and every postmark is dropped. Rename round 1's plan to `"express_lane"`, and it replaces round 2's own. The page warns each time, and keeps the old text.
5. **The blue parcel can slide right through the red one before the throw.** In round 1, mail 12.0°, 404 cm/s, −2.00 s, −30 cm, 0.0°, 500 cm/s. The red parcel is drawn waiting at the counter, and at −0.42 s the blue one passes through its middle, while the page says "They’re never on the floor together." By the rules the red one isn't there until 0 s, but nothing in the picture shows that. No closed loop in my sample did this.

### What's called proved

In a scratch copy I planted four slips at once, and `stet prove` still passed. The clerk didn't notice when Exit speed was the only unpinned dial, the chart left its top row blank, mailing didn't put a loop of 90% or more in the album, and catching up after a failed save emptied the album. The committed code has none of these, but README.md's words on what's proved should leave room for them.

## 2027-01-08, a second look at the same code (9dea705)

**Two bugs, and both lose postmarks.** Each was seen in the built page, in Chromium. Plans are written as above, and these three close rounds 1 to 3:

- Round 1: 12.0°, 404 cm/s, −0.28 s, 21 cm, 1.1°, 382 cm/s.
- Round 2: 3.3°, 184 cm/s, 0.27 s, −40 cm, −13.7°, 430 cm/s.
- Round 3: 7.6°, 158 cm/s, 1.52 s, 44 cm, −16.6°, 441 cm/s.

### Bugs

1. **If full storage is cleared to make room, the open tab goes on saving nothing.**
   - *Input.* Mail round 1's loop. Fill the site's localStorage under another key, and open round 2. The page says "Your changes couldn't be saved on this device." Press Dismiss. Leave the tab open, and clear the site's data, so that storage is empty and can be written again. Mail the loops of rounds 2 and 3, and reload.
   - *Right answer.* Postmarks 3/7, or at the very least the two that were earned after the clearing. README.md says "Once there's room, the tab's next change adds it to what's saved", and that a postmark that can't be saved comes with a warning.
   - *What it did.* It showed Postmarks 3/7 and gave no new warning, but saved nothing. After the reload it had Postmarks 0/7, and opened on round 1's first plan. Without Dismiss the old warning stays up, and the loss is the same. So it is if another tab calls `localStorage.clear()`. Nothing is lost if only the other key is removed, or if the site's data is cleared when no save has failed.
2. **A killed browser loses several postmarks, and not just the last change.**
   - *Input.* In a new profile, open the page and mail the three loops, about 11, 19 and 27 seconds later. Leave it alone for 20 seconds, kill Chromium with SIGKILL, and open the page again in that profile.
   - *Right answer.* Postmarks 3/7. README.md says that a killed browser "can lose the last change", and that was opening round 4.
   - *What it did.* It opened with Postmarks 0/7, on round 1's first plan, with no warning. All three postmarks and their plans were gone, in four runs out of four. The oldest was 36 seconds old. Nothing was lost when Chromium was closed properly at that moment, or was killed 75 seconds after the last postmark.

### For the owner to decide

1. **On a phone, scrolling from a slider moves its dial.** At 390 by 800 with emulated touch, set round 1's loop (6%). Put a finger three quarters of the way along Exit time's slider, and swipe straight up. The page scrolls, but Exit time also jumps to 1.80 s, which is 361 cm wide. Undo brings it back. The sliders lie across the part of the screen that's used for scrolling. I had no real phone to try.
2. **In a window about 900 to 960 wide, pointing at the chart can shift it.** At 900 by 800 in round 1, scroll to the bottom while pointing at a cell near the lower left. Then move in one jump to the fourth cell above the middle, and click without moving. The chart had shifted by 17 pixels, so the readout said 484 cm/s and 249%, but the click gave 444 cm/s and 237%. That goes against rule 5, but any further movement puts the readout right, and none of 84 picks with a gliding pointer went wrong.

### What else was tried, with nothing found

- **Storage:** really full, with a second tab or with a damaged save, and blocked altogether. Also three tabs that each earn a postmark at the same instant, and Back to a page that has to load again after another tab has changed the round.
- **19,532 damaged saves,** with runs of up to 150 characters deleted or characters put in, at every place but the two lists' names. None cost an untouched piece, or made up a postmark, a pin or a mark.
- **Interrupted gestures:** the help, Mail it or a right click during a drag, the help while − is held, held keys, and two fingers on two buttons. Also leaving half-typed text for a pin, a button, Undo, Apply or Mail it.
- **19 screen sizes,** from 320 by 256 to 3440 by 1440, by mouse or touch. No control was covered, no figure was cut off, and a loop could be mailed at each. The only wrong picks were two at 897 by 700, which led to the shifting chart above.
- **The physics:** no throw alone reaches the chute, at any angle and speed in any round. 35 million plans in round figures all ran to their end.
