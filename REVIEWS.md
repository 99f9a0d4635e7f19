# Reviews

## 2027-01-09, of 7c0daa5

I played the built page in Chromium, in real time, with a mouse, keys and ten fingers. I tried most of the steps of the ticket's cases, both ends of each kind's gas, every pair of the guide's shapes across a pause, 500 random presses, and 17 window sizes with and without touch. I filled the logbook, reloaded it, caught and deleted from two tabs, downloaded a catch, and made storage fail. However I rattled L, W and the paces, four flashes never took under 1.2 s. Outside the page I ran over 3,000 sprites: on a bare globe, on the guide's foil, after a rope and over another sprite. None held under 343 units after its first second. I didn't listen to the sound, or try another browser.

### Bug: a shape that's chosen in Still can be dropped, and the player's own foil is then lost

**Input.** On a fresh page:
1. Choose Foil, lay two pieces, and set 60 km.
2. Press Carrot in the guide.
3. Choose Still, and press Angel. It shows as chosen.
4. Choose Live.
5. Press Angel, and then press it again.

**The right answer.** After step 4, Angel is still chosen and the filaments form an angel, since README.md says that they "keep that shape until you change either" the foil or the gas, and neither has changed. The next press of Angel gives back the two pieces and 60 km, which are "the last foil and gas that weren't the guide's".

**What it did.** At step 4, Angel stopped being chosen. Its five pieces and 78 km stayed, but the filaments only ran to the foil, as they do to any, and no angel formed. In step 5, the first press chose Angel again, and the second gave back Angel's own five pieces and 78 km. The player's two pieces and 60 km were gone for good.

The shape is dropped in these ways too:
- Press Angel, Still, Carrot and Live. The other ten ordered pairs of shapes are fine.
- Press Angel, Still and Carrot, and tap the glass with a finger. Carrot is dropped while time is still stopped.
- Press Carrot, and peel off its upper right piece. Choose Still, press Carrot to mend it, and choose Live.

### For the owner to decide

I saw each of these. None is clearly against the rules, but each could hurt someone.

- **A nudge of the gas costs you your own foil.** Lay two pieces, press Jellyfish, press `[`, and press Jellyfish twice. You get Jellyfish's seven pieces at 83 km, and your two are gone. Should the guide's untouched foil ever count as yours?
- **A sound catch that the browser fails to read is called damaged,** beside a button that deletes it. I made the reading of one of 12 fail. Catch then took its place, and after a reload it was whole again and the logbook said "13 of 12 catches". Should the page tell "can't be read just now" from "damaged"?
- **If the browser's storage won't open, the logbook looks empty.** With 13 catches saved, it said "0 of 12 catches", and gave no warning until Catch was pressed.
- **The page never asks the browser to keep the logbook.** After a catch, `navigator.storage.persisted()` is false, so the browser is free to clear it, as when the disk is low. I didn't see it do so.
- **Without the tabs' lock, as over plain HTTP, the logbook can overfill,** as README.md says. With the lock taken away, two tabs that caught at once made "13 of 12 catches". None was lost.
- **On a slow device, the globe's seconds are longer than the clock's.** That starts below 20 frames a second. At 6 or fewer, Strike's sprite still came within 0.4 s, but it lasted 15 s in Live.
- **A stroke can come long after its Strike,** as README.md says. If Still is chosen before the stroke, it comes whenever time goes on.
- **"There's no sprite to catch" can show beside a sprite.** Stop time during one, and press W, C and W. It isn't a new sprite, so the words stay for their 6 s.

## 2027-01-09, of f8cdafa

The code is what the review above saw, and its bug is still there. I looked elsewhere, in the built page in Chromium, with phones and their touches emulated. I tried the dialogs, the keys with the focus in odd places, two fingers on a phone, larger text and high contrast. For the logbook I tried real plain HTTP, Back, a full quota, site data that's cleared under an open page, and deleting what another tab has open. I stepped the frames at 20 to 240 a second in Live, and at 60 to 240 in Slow. I raised each sprite on each of the guide's foils, and 160 on random foil, and all had 360 units after a second. I measured the sound: it starts silent, and is silent again about a second after M or Still. I didn't try a real phone, or another browser.

### Bug: confirming the deletion of one catch can delete another

It's rare, since it takes two tabs, but the catch is lost.

**Input.** Open two tabs, A and B, with an empty logbook.
1. In A, press L, choose Still at 1.5 s, and press C. That's a Carrot at 72 km, which I caught at 11:38:31.
2. In B, press its Delete button, and leave the question open.
3. In A, delete it and confirm. Set 40 km, and press C again. That's a new catch with a new picture, a Carrot at 40 km, at 11:38:35.
4. B still asks "Delete the Carrot of Jan 9, 2027, 11:38:31 AM?" Press Delete.

**The right answer.** The catch of 11:38:35 stays, since nobody chose it, and the one that the question names has already gone. README.md says that "the catch that's deleted is the one that you chose, and no other".

**What it did.** It deleted the catch of 11:38:35 without a word, and both tabs said "0 of 12 catches".

### Bug: on a phone, a catch's Delete button throws you out of the logbook

It happens every time, and loses nothing but your place.

**Input.** At 390×664, tap Strike and then Catch. Tap the logbook's button, and then the catch's Delete button. Tap Cancel or Delete.

**The right answer.** The question opens over the logbook, and afterward you're still there and can see what happened. That's how it goes at 1000×640, and how enlarging a catch goes on the phone.

**What it did.** As the question opened, the page jumped back up to the globe, and it stayed there after either answer. With seven catches it went from 1,105 pixels down to 58, which left the logbook 470 pixels below the screen. So you can't see that the catch has gone, and have to go back for each one that you delete. By keyboard, the focus is left on a button that's out of sight. It's the same at 768×1024, and with a mouse at 560×800. At all three sizes, opening How it works with `?` also jumps to the top.

### For the owner to decide

I saw each of these, and the review above has none of them.

- **On a touch screen, the buttons do nothing while a finger is on the glass.** Hold a rope, and tap Still, Strike, Catch or Storm watch with another finger. The browser sends no click for that tap. So without a keyboard you can't stop time on a held rope, or call a stroke with a finger down, as case 6 does. Should a second finger work them?
- **An early catch can look like the wrong kind.** Press Carrot in the guide, wait 2 s, choose Slow, set 88 km, and press L, and then C half a second later. I got "Jellyfish, 323 units", whose picture is the carrot with a few bright stubs. It's true to the globe, but that sprite can't be caught again until you delete it. Should Catch wait for the shape to light?
- **"Caught!" stays up beside a sprite that isn't caught.** Catch a Carrot, and press L. "Caught! The Carrot is in the logbook" showed for the new Carrot's whole life. It also stays after that catch is deleted. You asked only that refusals be cleared.
- **At 390×664, the notice for a ninth piece of foil covers Storm watch, Strike and Catch.** It's set to stay for 4 s, which is longer than a sprite lasts in Live.
- **If the browser's graphics restart, the night sky and the guide's four drawings go blank.** I forced that. The globe came back by itself, and they didn't.
- **In a light high-contrast theme, the meter's stripes vanish,** and the chosen buttons are white on pale pink.
- **A finger can take over 2 s to gather the last few units from foil.** In 10 of 160 random layouts of up to eight pieces, Fingers was 354 to 358 at 2 s. Each had all 360 about a second later, after a drag.
- **The gas keys do nothing where `[` and `]` need Option,** as on a German Mac, and P did nothing as a Russian layout sends it. I emulated those keys. The slider and the buttons still work.
