# Reviews

## 2027-01-08, after the clerk's round figures (3e385ab)

**No bug found.** A plan below is its throw angle, throw speed, exit time, exit position, exit angle and exit speed.

### What was tried

- **The built page, in Chromium.** I followed the clerk to the end from 84 random plans, in all seven rounds. In all 537 offers, Apply gave the note's figures, its promised mismatch and its green path.
- **The physics.** A separate small-step model gave the page's mismatch on those 621 plans, to within 1% or 1 cm. Seven needed a finer step, and then agreed exactly. Another 2.1 million runs, many with dials at their ends, all finished with no parcel inside the other. None of the one in seven that I sampled was inside a bumper.
- **The clerk's rules,** from 2,800 plans, a third with random pins. No offer was worse or moved a pinned dial. With no pins it always closed the loop, in at most 10 offers.
- **Doing things twice:** double clicks or taps on Assist, Apply and No thanks at nine screen sizes, and on Skip and Next round. Also shortcuts behind a dialog, and 18 odd typed settings.
- **Two real tabs:** a long drag in one while the other was hidden or slowed tenfold, a frozen tab, and a page brought back by Back. No plan, postmark or step to undo was lost.
- **Ten kinds of damaged save,** such as one cut short, doubled or with a list renamed. I didn't try a killed browser or full storage.

### For the owner to decide

Each was seen in the built page. README.md allows them all, but they could hurt or puzzle a player.

1. **About a quarter of offers aren't in round figures** (1,474 of 6,153). This is README.md's open question. In round 7, press Assist, Apply and Assist: it offers "Throw speed 300 cm/s → 308 cm/s". In round 5, from 32.6°, 220 cm/s, 0.94 s, −54 cm, 10.0°, 400 cm/s, it offers 30.0°, 223 cm/s, 0.99 s, −72 cm, 18.8°, 405 cm/s, which is the fussy advice that the ticket complains of. The note doesn't say why.
2. **With two dials unpinned, the clerk can give up when one of them would win.** In round 5, set 21.4°, 300 cm/s, 0.91 s, −43 cm, 26.2°, 427 cm/s (114%), and pin all but the two speeds. Assist says "The clerk found nothing better with those dials pinned", which suggests taking a pin out. But pin Exit speed too, and it offers "Throw speed 300 cm/s → 250 cm/s", for a first-class 24%. It's rare: one unpinned dial would have closed the loop in 6 of 1,477 random cases where the clerk gave up on an open one.
3. **One wrong digit in a saved postmark removes it with no warning.** Save round 1's postmark for 12.0°, 404 cm/s, −0.28 s, 21 cm, 1.1°, 382 cm/s, and change its `"speed":404` to `104`. The album opens one short, with no warning and no "progress.unread". README.md says that this can't be noticed, but only closed loops are ever saved as postmarks.
4. **Damage to a name can cost pieces that are whole.** Change `"best"` to `"bust"`, or just delete the colon after it, and every postmark is dropped. Rename round 1's plan to `"express_lane"`, and it replaces round 2's own. The page warns each time, and keeps the old text.
5. **The blue parcel can slide right through the red one before the throw.** In round 1, mail 12.0°, 404 cm/s, −2.00 s, −30 cm, 0.0°, 500 cm/s. The red parcel is drawn waiting at the counter, and at −0.42 s the blue one passes through its middle, while the page says "They’re never on the floor together." By the rules the red one isn't there until 0 s, but nothing in the picture shows that. No closed loop in my sample did this.

### What's called proved

In a scratch copy I planted four slips at once, and `stet prove` still passed. The clerk didn't notice when Exit speed was the only unpinned dial, the chart left its top row blank, mailing didn't put a loop of 90% or more in the album, and catching up after a failed save emptied the album. The committed code has none of these, but README.md's words on what's proved should leave room for them.
