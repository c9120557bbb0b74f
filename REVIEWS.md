# Reviews

## 9 January 2027, at 868fde6

One small bug. I found nothing that breaks the brief's three rules.

I played the built page in Chromium, served from a subfolder, at desktop and phone sizes:

- A whole game by link between two browsers, and its rematch, with a new name each turn, old links and reloads. Both sides always agreed.
- Real Back and Forward, two tabs on one game, and a browser killed with a shot in the air, which kept the shot and the name.
- The name dialog with keys, double clicks, double taps and an input method, and names with HTML, emoji, Hebrew and odd spaces.
- A link to one shot, and the computer's turn with and without changes of name and reloads. Its shots were the same.
- Hand-made links, with game numbers up to 2^63 - 1, and one of 100 shots with 97 refused baskets, which opened in 20 seconds.

I didn't try another browser, a real phone, a screen reader or the sound.

### Bug: before the first shot by link, a second tab misses a new name, and then undoes it

**Input.** Start a game by link as Ann, with Zoë. Before any shot, duplicate the tab. (I used `window.open(location.href)`, which also copies a tab's storage.) In the first tab, change Ann to "Annie". In the second, shoot 44°, 58, topspin 5. Copy the link in the first.

**Right answer.** Annie, in both tabs and in the link. README.md says that two tabs on one game keep in step, and that the second takes a new name. The ticket says that the friend sees it in the next link, and its case 6 renames at just this point.

**What it did.** The second tab stayed at Ann, even after a reload. After its shot, the first tab went back to Ann with no message, and Zoë's link said Ann. No shot was lost.

### Known gaps, for the owner to decide

README.md allows each of these. I tried each one, and the likeliest to hurt is first.

1. **A friend can take your turn, and rename you, with no warning.** Ann opened her own link in a private window, which gave her Zoë's turn. She renamed Zoë "Loser" and missed six times, then took that link back to her own browser, set a shot and sent it. Zoë's browser knew the game and her roof, but asked nothing. She was "Loser", with the letter R, and the replay has only Ann's latest turn.
2. **A game by link can be lost in its first turn, before it has a link.** After one miss, New game says "Any of this game’s links will bring it back", though there's none. After a challenge is set but before Copy link, opening another game's link in that tab replaces the game without asking, and Back doesn't return to it.
3. **The limit of 12 counts more than a name's characters.** " Maximilianus", with a space in front, is saved as "Maximilianu". An emoji counts as two or more, and an accent that's stored apart from its letter counts too. The field shows the cut before Save.
4. **A link's names aren't held to the limit.** A hand-made link with a right checksum brought in a name of 300 characters, and a blank one.
5. **Two tabs that act in the same few milliseconds clash.** Two shots cost one try, as README.md says. Two different names saved together left each tab showing its own. A person could hardly do either by hand.

## 9 January 2027, a second review, at 6313176

One bug, in the picture. I found no lost shot, and nothing that breaks the brief's three rules. The code is as it was for the review above, so I didn't try its findings again.

I looked where that one didn't:

- **Every shot,** all 296,100 from each roof of each skyline. Built as the page's JavaScript, they give the same checksums as native code. No ball passes into anything, and no guide shows a third bounce or the ball dropping in.
- **The computer in games of 60 challenges,** at each skill on each skyline, against the rules without the page. It never got stuck, and its longest turn was 7 shots.
- **The built page in Chromium, with things going wrong:** storage that fills up in mid-game, which shows a notice and still gives a link, and a restart of the graphics process.
- **A killed browser that's then opened straight on a link,** to the same game or another. No shot was lost. A new game opened just then may not be remembered until its next shot, which costs only a needless question.
- **Addresses:** index.html, a folder with a space and an accent, a chat's tracking tag on a link, and broken links to one shot.
- **Controls:** Enter held on Shoot, Caps Lock, a drag that ends off the picture, which notes play with the sound on and off, and the controls' accessible names.
- **An emulated touch screen,** from 320 pixels wide, with a challenge of seven bounces.

I didn't try another browser, a real phone or a screen reader, and I didn't listen to the sound.

### Bug: if the browser resets its graphics, the skyline vanishes until a reload

**Input.** Open the page in Chromium with accelerated canvases, and restart its graphics process. A browser does that by itself after a driver reset, and a phone may while the player is away in a chat. I ran it with `--use-gl=angle --use-angle=swiftshader --enable-unsafe-swiftshader --ignore-gpu-blocklist`, and sent the DevTools command `Browser.crashGpuProcess`. Both canvases fired `contextlost`, and then `contextrestored`.

**Right answer.** The picture comes back as it was. The browser has restored the canvases, and nobody can aim at surfaces that they can't see.

**What it did.** The sky, the buildings, the signs and the backboard were gone. The players, the hoop and the guide were drawn at half size in the top left quarter of a dark picture. There was no message, and Shoot still used up tries. Neither a resize nor a new game on the same skyline brought the skyline back. A reload did, and kept the game.

### More gaps, for the owner to decide

I tried each one, and the likeliest to hurt is first.

1. **On a short phone, scrolling to Shoot hides the picture, and the shot then flies out of sight.** With touch and 390 by 664 pixels, Shoot starts below the screen. Scrolling just far enough leaves 68% of the picture for a challenge of two bounces with a hint, and 34% for one of seven (Cannery Docks, -21°, 10, backspin 5, from the left). At 375 by 553, that's 27% and none. The page doesn't scroll back for the flight. At 390 by 844, the whole picture stayed in view.
2. **A loser can leave a game by link without sending its ending.** "Swap roofs and play again" is next to the last Copy link, and starts the rematch without asking. The winner then gets only the new game's link. Opening one of the old game's links brings the ending back, but nothing there says so.
3. **A forgotten game gives fresh tries without a word,** as README.md allows. I missed twice in one game, opened the links of 20 others, and opened its link again. It was try 1 of 3.
4. **A and D go by the letter, not the key.** With a Russian layout, the D key didn't change the spin. The dial still works.
