# Reviews

## 9 January 2027, at 868fde6

One small bug. I found nothing that breaks the brief's three rules.

I played the built page in Chromium, served from a subfolder, at desktop and phone sizes:

- A whole game by link between two browsers, and its rematch, with a new name each turn, old links and reloads. Both sides always agreed.
- Real Back and Forward, two tabs on one game, and a browser killed with a shot in the air, which kept the shot and the name.
- The name dialog with keys, double clicks, double taps and an input method, and names with HTML, emoji, Hebrew and odd spaces.
- A link to one shot, and the computer's turn with and without changes of name and reloads. Its shots were the same.
- Hand-made links, with game numbers up to 2^63 - 1, and one of 100 shots with 97 refused baskets, which opened in 20 seconds.

I didn't try another browser, a real phone, a screen reader or the sound.

### Bug: before the first shot by link, a second tab misses a new name, and then undoes it

**Input.** Start a game by link as Ann, with Zoë. Before any shot, duplicate the tab. (I used `window.open(location.href)`, which also copies a tab's storage.) In the first tab, change Ann to "Annie". In the second, shoot 44°, 58, topspin 5. Copy the link in the first.

**Right answer.** Annie, in both tabs and in the link. README.md says that two tabs on one game keep in step, and that the second takes a new name. The ticket says that the friend sees it in the next link, and its case 6 renames at just this point.

**What it did.** The second tab stayed at Ann, even after a reload. After its shot, the first tab went back to Ann with no message, and Zoë's link said Ann. No shot was lost.

### Known gaps, for the owner to decide

README.md allows each of these. I tried each one, and the likeliest to hurt is first.

1. **A friend can take your turn, and rename you, with no warning.** Ann opened her own link in a private window, which gave her Zoë's turn. She renamed Zoë "Loser" and missed six times, then took that link back to her own browser, set a shot and sent it. Zoë's browser knew the game and her roof, but asked nothing. She was "Loser", with the letter R, and the replay has only Ann's latest turn.
2. **A game by link can be lost in its first turn, before it has a link.** After one miss, New game says "Any of this game’s links will bring it back", though there's none. After a challenge is set but before Copy link, opening another game's link in that tab replaces the game without asking, and Back doesn't return to it.
3. **The limit of 12 counts more than a name's characters.** " Maximilianus", with a space in front, is saved as "Maximilianu". An emoji counts as two or more, and an accent that's stored apart from its letter counts too. The field shows the cut before Save.
4. **A link's names aren't held to the limit.** A hand-made link with a right checksum brought in a name of 300 characters, and a blank one.
5. **Two tabs that act in the same few milliseconds clash.** Two shots cost one try, as README.md says. Two different names saved together left each tab showing its own. A person could hardly do either by hand.
