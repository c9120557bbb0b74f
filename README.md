# Match My Rooftop Shot

Trade trick basketball shots across a skyline. Sink one off the roofs, signs and water tanks, and your rival has to hit the same surfaces, in the same order, from the other roof. Each failure earns a letter, and whoever spells ROOF loses.

It's a web page written in Stet, whose pages are experimental. It has only been tried in Chromium.

    stet run --watch       # serves it at http://127.0.0.1:8080, with Node 22.15 or later
    stet test --scripts    # the page tests need Chromium
    stet prove
    stet release           # writes the site to site/dist, which works in any folder

## Playing

Drag on the picture or use the dials to set angle, strength and spin, and press Shoot. On a keyboard, the arrows aim, A and D spin, and Space shoots. The ball is very grippy, so spin kicks it sideways at each bounce. The dotted guide shows two bounces, but never the finish.

**New game** has three skylines, and a choice of a friend on the same screen, a friend by link, or three computer players. The scorecard replays each challenge, with one way to match it, and copies a link that dares someone else to try. That link asks before it replaces a game in which a shot has been taken. A game outlasts a reload.

To **change your name** during a game, press your scoreboard. In a game by link, do that while you have the ball.

To play **a friend by link**, take your turn, press Copy link, and send it in a chat. They see your turn, take theirs, and send a link back. There's no server or account. A browser that has never seen the game has to go through all of its shots first, which for 100 of them took 5 to 17 seconds on a small computer. After that a link opens in about half a second.

## The rules

From the brief:

1. A copy counts only if it drops in, and its list of surfaces matches exactly, ignoring the rim.
2. A basket becomes a challenge only after the page has found a matching shot from the other ledge.
3. Each failed challenge adds exactly one letter.

From the owner, and these must always hold:

4. Nothing that a player does while the computer is about to shoot changes its shot, short of starting another game.
5. The physics and these three skylines are fixed. Every shot flies as it does today, and every saved game and link gives the same result, so they needn't name their physics.
6. No link, reload or second tab takes back or changes a shot in a game that this browser remembers, unless the player is warned and agrees.
7. Whoever opens a link to a game gets exactly the sender's game: the same names, letters, scorecard, challenge and hints.
8. No link can bring in a game that breaks the brief's three rules.
9. Changing a name leaves the letters, the try, the challenge and the dials as they were, and never changes the other player's name.
10. Whoever shoots sees the whole flight, on the whole skyline.
11. Once a player has shot in a game that this browser remembers, no link here gives them their friend's turn.
12. A game by link in which the player has shot never leaves their tab without a warning, unless it has a link that brings it back.

The owner has also settled these:

- A quick double bounce is one touch.
- A slow rattle that meets the backboard twice is two touches, since it's two without the rim as well.
- A ball that's still flying at nine seconds is dead, even if it would have dropped in.
- A game ends with its tab, unless it's played by link.

And the rest:

- You get three tries to set a shot, and three to copy one. A challenge is failed when all three are used. Whoever was copying sets next.
- Each missed copy gives a hint: first the spin of the shot that the page found, and then its strength.
- A route can be set once in a game. A basket that repeats one, or that nothing can match, costs no try.
- The street and the backboard are surfaces, and a building's roof is a different one from its walls. A shot that hits nothing has an empty route, which can be set too.
- Each hit is listed, unless the last surface that the ball met was that same one, at most a tenth of a second before (24 ticks of the flight, which is shown a little slower). So a roll is one touch, and so is a quick double bounce, however hard. Another surface in between makes them two, and the rim makes no difference.
- A shot is over if it leaves by a side, comes up through the hoop, lasts nine seconds, or touches an eighth surface. A slow ball gets its whole time, since it may yet drop in.
- The written route ends with "Too many bounces" at an eighth surface, and with "Out of time" at nine seconds. Shots are shown slower than life, so How to play calls that about ten.
- Each bounce's number stands on its bounce or is joined to it by a line. The numbers keep clear of each other, the hoop, the players' hands and the scoreboards, and only a flying ball passes in front of one. A crowded tag drops its name. The type is at least 11 pixels, except on a picture under 242 pixels wide, where it falls to about 8 so that they all fit.
- The whole picture stays on the screen, and the rest of the page scrolls under it or beside it. An upright screen of 375 by 553 or more has room for the dials and Shoot as well. A dialog or a notice can still cover some of it.
- If the browser resets its graphics, every picture comes back by itself once the browser has restored them.
- The computer copies by aiming for the shot that the page found, with a shaky hand. So the less room for error a route leaves, the more often it fails.
- After a reload, or when Back has to catch up with a later save, each player's dials show their last shot in this game, even one that was in the air. Someone who hasn't shot yet has the opening aim, which for a newcomer is a trick shot. A page that Back returns to with nothing to catch up on is just as it was left.
- The computer's luck comes from a seed that's saved with the game, and from the number of moves so far. So each later shot is a fresh choice, even after a basket that costs no try. Each new game, rematch and link gets a new seed, and a save that has none uses 0.
- A person can change their name at any time, except in a game by link. The computer's name is fixed, and it waits while the dialog is open.
- A name has 12 characters at most, without the spaces round it, and saving a blank one changes nothing. A new name shows at once, outlasts a reload and carries into a rematch, but New game doesn't offer it. Only "You" has its own grammar.

In a game by link:

- Whoever starts it has the left roof and sets first. A rematch is a new game with the roofs swapped, and whoever asks for it sets first. If both ask, those are two games.
- A turn lasts until the ball passes or the game ends, and only then is there a link. It's the same link until the game moves on, and 100 shots fit in 1,000 characters.
- You can change only your own name, and only while you have the ball: in your turn, with no shot in the air or being checked. Your next link carries it. A change after that would alter a link that may have been sent, and the reply would then have to undo it or break rule 7.
- A link has the game's number, the skyline, the names and the shots. It has no rulings and no matching shots: the page that opens it flies each shot, and searches for each match itself.
- A link is refused whole if it's cut short or mistyped, if it has a shot after the game's end, or if it doesn't end with a finished turn.
- A browser that doesn't know the game takes the roof that the link was sent to. Until a shot of that game has been taken there, it also takes the roof of each link that moves the game on, or whose version the player chooses. From the first shot taken there the roof stays, whoever's link it opens, even if that shot is taken back. A game that was remembered before this rule keeps its roof.
- **The page can't know who's there, and goes only by that first shot.** A player who looks at their own link and then shoots has their friend's roof in that browser from then on. And one who has only looked in this browser, and took their turn in another, gets their friend's turn here from their own link. So may one whose shots here were never stored, as when the storage is full.
- A link with new shots first shows the sender's latest turn. One with nothing new gives the game as it was left, even if a name has changed since. One that differs from what's been seen changes nothing until the player chooses a version, and Escape keeps their own.
- A link with new shots brings its names. It differs if it renames a player who has taken none of its new shots.
- The browser remembers the 20 games that were played most recently, each from its first shot. A shot, a change of name or a link that moves a game on counts as playing it, and just looking doesn't. The way back to a game is any of its links.
- Two tabs on one game keep in step. The second shows what came of a shot at once, without its flight, and takes a new name without moving its dials. That holds before the first shot too: the latest 20 games to have a change of name and no shot are kept apart, and never push out one that's remembered.
- A link to a game asks before it ends one in which a shot has been taken, unless the browser remembers that one and it has a link.
- A game, or a rematch, has a link once Copy link has been pressed in it or one of its links has been opened, in any tab of this browser. From its first shot until then, New game says that it ends the game. One that was remembered before this rule has a link if the friend has shot in it.
- **Another browser or a private window gives fresh tries,** and so does a browser that has forgotten the game or won't store anything. There, a player's own link gives them their friend's turn. With no server, the page can't prevent that. The friend is warned only if they've already seen another version.

## What's proved, and what's tested

**Proved** for the referee, which flies each shot for itself (site/src/rules/game.stet):

- A shot is ruled a copy just when it's a basket whose touches, without the rim, are the challenge's route.
- A basket becomes a challenge just when the referee is handed a shot that repeats it from the other ledge. It flies that shot to check, every time. So every challenge in a game, and each one that cost a letter, was really made and can be matched.
- Missing the last try at a copy gives the shooter one letter. No other shot changes anyone's letters.
- The game is over just when one player has spelled the word, and then no shot is taken.
- A setter's last miss passes the turn, and a basket never costs them a try. Whoever was copying sets next, if the game goes on.
- No route is set twice in a game. A challenge is recorded as copied or failed when it ends, and that record never changes.

**Proved** for the code around it:

- A finished search has every setting of the dials that the referee would call a copy, once each, and no others. It offers one of them, if there are any.
- Every flight ends without a panic, whether the referee, the search or the picture flies it, and no basket's route is longer than the limit. A ball is called dead only when it has run out of surfaces or of time.
- A dead ball is said to have had too many bounces just when it touched an eighth surface, and otherwise to be out of time, which it then is.
- A route never has the same surface twice running within a tenth of a second, even if the ball met the rim in between.
- A shot's recording, which is what the page plays, has the ending and the route that the referee rules on.
- The verdict that the page is given when a shot lands is the referee's.
- Replaying a game's list of moves gives back that very game, once any shot that's in the air has landed. The list reads back from its saved text unchanged.
- Changing a name changes nothing else of a game: not its letters, try, challenge, moves or luck, nor the other player.
- A person who is due to shoot on this screen can always change their name. They get what's in the field, without the spaces round it, unless that's blank. The field's limit of 12 is only tested, and it counts those spaces.
- The computer's name can't be changed. In a game by link, a browser can change only its own player's name, and not once their turn has ended.
- A link to a single shot reads back as it was written. It makes a game just when its shot goes in, and that game has the link's skyline, roof and opening shot.

**Proved** for a game by link:

- Its link reads back as it was written, and is read only if its checksum is right.
- A link that's accepted gives a game with just its number, skyline, names and shots, and no computer player. The roof that it's sent to has the ball, or has won. The game is the referee's, so all that's proved above holds for it. That the page accepts an honest link, and finds the same matches and hints as the sender's did, is only tested.
- A link moves a game on only if it has every shot that's been seen, and more. It has nothing new only if all of its shots have been seen. If the names, roof, skyline and first setter are the same, it differs just when the two versions disagree about a shot that both have reached.
- A link that moves a game on renames only a player whose roof has one of its new shots. Two things that this relies on are only tested: finding each shot's roof, and that a link's names aren't taken for changes made in this browser.
- When a tab takes just a new name from another tab, it's never the friend's. Saving the same moves again changes a remembered game only if the save has had more changes of name. That honest changes of name are remembered, and bring no warning, is only tested.
- Saving a move never takes back or changes a shot in a game that's still remembered. It forgets only the game that's last in the list, and only when the list is full. That the last is the one played longest ago is only tested.
- A shot marks its game as played in this browser. Once that's been saved, nothing changes the roof that's remembered for the game, not even choosing another version, unless the game is forgotten first. That the page plays from the remembered roof, and that the roof follows the links until then, is only tested.
- Before a game's first shot, saving a change of name keeps whichever version has had more of them, and leaves the remembered games as they were. That the other tab then takes it is only tested.
- Saving a move never marks a game as having a link. Marking one changes no game, nor their order, and marks no other.
- The page calls for a remembered game to be replaced only after a yes to its warning. This rests on Stet's experimental model of a page. Replacing one game changes no other's shots, but that it forgets no other is only tested.

**Nothing proves who made a link.** Its checksum catches slips, not cheating. A friend can take your turn in another browser, and their link then brings those shots, and any name that they gave you, with no warning. A hand-made link can also have a name that's blank or too long.

**Where the proofs stop.** They take a flight's list of touches as given, so they don't say that the physics is right. They read the number of tries, the word, the longest route, the two times and the number of remembered games from the code, so only tests say that those are three, ROOF, seven, nine seconds, a tenth of one and 20. They're about calls that return. And apart from the one about the warning, they end at site/src/rules/, so none says that the page passes the right skyline, roof or shot, stores the moves, or shows the answer.

**Checked by the compiler:** that the computer's turn draws no random number of its own.

**Checked as the page runs:** that a shot is taken only when one is due, that it lands only once, and that a search's result is applied only while a basket is being checked.

**Only tested:**

- The physics, and so which surfaces a ball is said to have touched. No bounce adds energy, the ball never passes into anything, and a lob lands where a textbook says. The limit at which two hits are one touch is tested on both sides.
- That every shot still does what it did. test/every_shot.stet flies all 296,100 from each roof of each skyline, and compares a checksum of their routes and endings. It runs as native code, and the page tests fly only a few shots in a browser.
- The page's use of the rules. Its tests play a round, open a link and start a rematch on each skyline.
- That the page stores each move as it's made, unless the browser refuses. That's checked after every event of every page test. One test also reloads during and after each kind of shot.
- That a link asks before it replaces a game, and that a page that Back returns to catches up with the latest save. The tests use a stand-in for Back.
- That New game and both kinds of link warn before they end a game by link that has no link yet.
- That a link to a game is refused if it's cut short, has one character wrong, stops in mid-turn or goes on after the end. Its length, its replay, a rematch by link, and play with no storage or no clipboard.
- That two tabs keep in step, and that a tab that has missed a shot catches up before it can shoot. A browser's storage has no lock, so if two tabs shoot in one game within a few milliseconds, only one of those shots stands. No test kills the browser.
- That the computer takes the same shot after a dialog, a replay, a link, a reload, Back, a change of name or a key press, that it plays with the chosen skill, and that its games and its later shots differ. Pigeon, Alley Cat and Gargoyle copy the newcomer's shot in about 24, 59 and 93% of games.
- That a reload or Back puts each player's last shot on their dials.
- That a new name shows everywhere, stops at 12 characters, leaves the dials alone, and reaches a reload, a rematch, a second tab and the friend, and that keys don't play while its dialog is open.
- The hints, the aiming guide, and when a ball is in or out of bounds.
- That every bounce's number has room. test/every_tag.stet lays out each shot with one long challenge, at one of four sizes of picture, so it doesn't try every pairing. The page tests find a few shots' numbers on the canvas, but don't tell one digit from another.
- That no scrolling takes any of the picture off the screen, and that the route, the hint, the ruling and Shoot can be scrolled to. That's tried at 18 sizes, on an emulated touch screen and not a real phone.
- That the pictures outlast a reset of the graphics. test/graphics_reset.mjs restarts Chromium's graphics process four times, and compares every pixel of each canvas, to within 16 levels in 255.
- The page's words, controls and layout, and sample points of its picture.

Tests check which notes a shot plays, but not how they sound.

## The code

- site/src/rules/ has the physics, the skylines, the referee, the search and the computer's choices. It knows nothing of the page. Its ledger.stet keeps a game and its saved moves together, and its proofs/ has the lemmas about flights, the search and links. For a game by link, game_link.stet is the link's text, hearing.stet puts its shots before the referee, recap.stet finds the turn to replay, and album.stet is the list of remembered games.
- site/src/art/ draws on a canvas, and has no state. Its tags.stet works out where the bounces' numbers go.
- In site/src/, session.stet holds the game, playback.stet shows a flight, and rival.stet takes the computer's turn. receiving.stet opens a link to a game, memory.stet stores the album, and renaming.stet is the dialog that changes a name. Most of the rest are views.

Saved games, links and the tests' samples hold only dial settings, so a change to the physics or to a skyline would change what they do, and break rule 5. A link to a game also relies on the search, so a change to which match it offers would change that game's hints. site/src/rules/places.tests and test/every_shot.stet fail if that happens.

The page uses Stet's look, icons, dialog, toasts, tooltips and shortcuts. It leaves out extra/data_table, since the scorecard is a short list with nothing to sort, and extra/zoomable, since a drag on the picture aims.
