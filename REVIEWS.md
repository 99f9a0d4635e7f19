# Reviews

## 2027-01-09, of 7c0daa5

I played the built page in Chromium, in real time, with a mouse, keys and ten fingers. I tried most of the steps of the ticket's cases, both ends of each kind's gas, every pair of the guide's shapes across a pause, 500 random presses, and 17 window sizes with and without touch. I filled the logbook, reloaded it, caught and deleted from two tabs, downloaded a catch, and made storage fail. However I rattled L, W and the paces, four flashes never took under 1.2 s. Outside the page I ran over 3,000 sprites: on a bare globe, on the guide's foil, after a rope and over another sprite. None held under 343 units after its first second. I didn't listen to the sound, or try another browser.

### Bug: a shape that's chosen in Still can be dropped, and the player's own foil is then lost

**Input.** On a fresh page:
1. Choose Foil, lay two pieces, and set 60 km.
2. Press Carrot in the guide.
3. Choose Still, and press Angel. It shows as chosen.
4. Choose Live.
5. Press Angel, and then press it again.

**The right answer.** After step 4, Angel is still chosen and the filaments form an angel, since README.md says that they "keep that shape until you change either" the foil or the gas, and neither has changed. The next press of Angel gives back the two pieces and 60 km, which are "the last foil and gas that weren't the guide's".

**What it did.** At step 4, Angel stopped being chosen. Its five pieces and 78 km stayed, but the filaments only ran to the foil, as they do to any, and no angel formed. In step 5, the first press chose Angel again, and the second gave back Angel's own five pieces and 78 km. The player's two pieces and 60 km were gone for good.

The shape is dropped in these ways too:
- Press Angel, Still, Carrot and Live. The other ten ordered pairs of shapes are fine.
- Press Angel, Still and Carrot, and tap the glass with a finger. Carrot is dropped while time is still stopped.
- Press Carrot, and peel off its upper right piece. Choose Still, press Carrot to mend it, and choose Live.

### For the owner to decide

I saw each of these. None is clearly against the rules, but each could hurt someone.

- **A nudge of the gas costs you your own foil.** Lay two pieces, press Jellyfish, press `[`, and press Jellyfish twice. You get Jellyfish's seven pieces at 83 km, and your two are gone. Should the guide's untouched foil ever count as yours?
- **A sound catch that the browser fails to read is called damaged,** beside a button that deletes it. I made the reading of one of 12 fail. Catch then took its place, and after a reload it was whole again and the logbook said "13 of 12 catches". Should the page tell "can't be read just now" from "damaged"?
- **If the browser's storage won't open, the logbook looks empty.** With 13 catches saved, it said "0 of 12 catches", and gave no warning until Catch was pressed.
- **The page never asks the browser to keep the logbook.** After a catch, `navigator.storage.persisted()` is false, so the browser is free to clear it, as when the disk is low. I didn't see it do so.
- **Without the tabs' lock, as over plain HTTP, the logbook can overfill,** as README.md says. With the lock taken away, two tabs that caught at once made "13 of 12 catches". None was lost.
- **On a slow device, the globe's seconds are longer than the clock's.** That starts below 20 frames a second. At 6 or fewer, Strike's sprite still came within 0.4 s, but it lasted 15 s in Live.
- **A stroke can come long after its Strike,** as README.md says. If Still is chosen before the stroke, it comes whenever time goes on.
- **"There's no sprite to catch" can show beside a sprite.** Stop time during one, and press W, C and W. It isn't a new sprite, so the words stay for their 6 s.
