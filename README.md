# Match My Rooftop Shot

This is a game of trick basketball shots, for two friends or for one person and the computer. You sink a shot off the roofs, signs and water tanks of a skyline, and your rival has to hit the same surfaces, in the same order, from the other roof. Each failure earns a letter, and whoever spells ROOF loses.

It's a web page with no server and no accounts. It's written in Stet, whose pages are experimental.

## Run it, and play a round

With Stet and Node 22.15 or later, run this in the project's folder, and open http://127.0.0.1:8080.

    stet run --watch

1. Press **New game**, choose **A friend**, and press **Start**. You'll play both Sunny and Sky, on Bakery Row.
2. Set Sunny's dials to an angle of 44°, a strength of 58 and topspin 5, and press **Shoot**. The page writes out the route: Soda sign, Water tank, In!
3. Wait while it tries that route from the other roof. It then says, "Challenge on! 323 of the 296,100 shots from the other roof can match it."
4. Set Sky's dials to 44°, 60 and backspin 3, and press **Shoot**. The page says, "A perfect copy, so no letter." Now it's Sky's shot to set.

You can also aim by dragging on the picture. On a keyboard, the arrows aim, A and D spin, and Space shoots. The ball is very grippy, so spin kicks it sideways at each bounce. The dotted guide shows two bounces, but never the finish.

**New game** offers three skylines, and a friend on the same screen, a friend by link, or one of three computer players. To play by link, take your turn, press **Copy link**, and send it in a chat. Your friend sees your turn, takes theirs, and sends a link back.

The scorecard replays each challenge, with one way to match it. It also copies a link to that one shot, which dares someone else to try it.

## Rules that must always hold

The first three hold for every game, even one that comes in a link.

1. A copy counts only if it drops in, and its list of surfaces matches exactly, ignoring the rim.
2. A basket becomes a challenge only after the page has found a matching shot from the other roof.
3. Each failed challenge adds exactly one letter.
4. The physics and the three skylines are fixed, so every shot, saved game and link always gives the same result.
5. Whoever shoots sees the whole flight, on the whole skyline.
6. Nothing that a player does while the computer is about to shoot changes its shot, short of starting another game.
7. Changing a name leaves the letters, the try, the challenge and the dials as they were, and never changes the other player's name.
8. Whoever opens a link to a game gets exactly the sender's game, with the same names, letters, scorecard, challenge and hints.
9. No link, reload or second tab takes back or changes a shot in a game that this browser remembers, unless the player is warned and agrees.
10. Once a player has shot in a game that this browser remembers, no link here gives them their friend's turn.
11. A game by link in which the player has shot never leaves their tab without a warning, unless it has a link that brings it back.

## The other rules

### Turns

- You get three tries to set a shot, and three to copy one. Three misses while setting pass the turn, and three while copying fail the challenge. Whoever was copying sets next.
- A route can be set once in a game. A basket that repeats one, or that nothing can match, costs no try.
- Each missed copy gives a hint: first the spin of the shot that the page found, and then its strength.
- The players swap roofs for a rematch.

### Routes

- The street and the backboard are surfaces, and a building's roof is a different one from its walls. A shot that hits nothing has an empty route, which can be set too.
- Each hit is listed, unless the last surface that the ball met was that same one, at most a tenth of a second before. So a roll or a quick double bounce is one touch, and a slow rattle that meets the backboard twice is two. The rim makes no difference.
- A shot is over if it leaves by a side, comes up through the hoop, touches an eighth surface ("Too many bounces") or lasts nine seconds ("Out of time"). A slow ball gets all of that time and no more, even if it would have dropped in. Flights are shown slower than life, so How to play calls it about ten seconds.

### The computer

- It copies by aiming for the shot that the page found, with a shaky hand, so it fails more often when a route leaves less room for error. Pigeon, Alley Cat and Gargoyle copy Sunny's shot above in about 24, 59 and 93% of games.
- Its luck comes from the number of moves so far, and from a seed that's saved with the game. So each shot is a fresh choice, even after a basket that costs no try. Each new game, rematch and link to one shot gets a new seed.
- It waits while a dialog is open.

### Names

- To change your name, press your scoreboard. On a shared screen or against the computer, you can do that at any time. The computer's name is fixed.
- In a game by link you can change your own name too, but only while you have the ball, with no shot in the air or being checked. Your next link carries it. A later change would alter a link that you may have sent.
- A name has 12 characters at most, and loses the spaces round it. Saving a blank one changes nothing. Only "You" has its own grammar, as in "You win!"
- A new name shows at once, outlasts a reload and carries into a rematch, but New game doesn't offer it.

### Games by link

- Whoever starts one has the left roof and sets first. Whoever asks for a rematch sets first in that. If both ask, those are two games.
- A turn lasts until the ball passes or the game ends, and only then is there a link. It stays the same until the game moves on, and 100 shots fit in 1,000 characters.
- A link has the game's number, the skyline, the names and the shots. It has no rulings, so the page that opens it flies each shot and searches for each match itself.
- A link is refused whole if it's cut short or mistyped, has a shot after the game's end, or doesn't end with a finished turn.
- A link with new shots first replays the sender's latest turn, and brings its names. One with nothing new gives the game as it was left, even if a name has changed since.
- A link differs if it disagrees with a shot that's been seen, or renames a player who has taken none of its new shots. Nothing then changes until the player chooses a version, and Escape keeps their own.
- A browser that doesn't know the game takes the roof that the link was sent to. Until a shot is taken there, it also takes the roof of each link that moves the game on, or whose version the player chooses. From that shot on its roof stays, even if the shot is taken back.
- An address that has both kinds of link opens the game, and not the one shot.

### What's saved

- A game outlasts a reload, and ends with its tab unless it's played by link.
- After a reload, or when Back has to catch up with a later save, each player's dials show their last shot, even one that was in the air. Someone who hasn't shot has the opening aim, which for a newcomer is a trick shot. With nothing to catch up on, Back finds the page as it was left.
- The browser remembers the 20 games by link that were played most recently, each from its first shot. A shot, a change of name or a link that moves a game on counts as playing it, and just looking doesn't. The way back to a game is any of its links.
- Two tabs on one game by link keep in step. The second shows what came of a shot at once, without its flight, and takes a new name without moving its dials. For that, the latest 20 games to have a new name and no shot are kept apart, and never push out one that's remembered.
- Some old saves lack a detail. One with no seed uses 0. A remembered game that doesn't say whether this browser has shot in it keeps its roof, and one that doesn't say whether it has a link has one if the friend has shot.

### Leaving a game

A game by link has a link once Copy link has been pressed in it, or one of its links has been opened, in any tab of this browser. The first row that fits says what happens.

| The game in this tab | New game | A link to one shot | A link to another game |
|-|-|-|-|
| It has no shot. | says nothing | opens | opens |
| It's by link, but has no link yet. | warns that it ends | asks first | asks first |
| It's by link, and is remembered. | says that its links bring it back | asks first | opens |
| It has had a challenge or is checking a basket, and isn't over. | warns that it ends | asks first | asks first |
| It has had no challenge yet, or it's over. | says nothing | asks first | asks first |

### The picture

- The whole picture stays on the screen, and the rest of the page scrolls under it or beside it. An upright screen of 375 by 553 or more has room for the dials and Shoot as well. A dialog or a notice can still cover some of it.
- Each bounce's number stands on its bounce or is joined to it by a line. The numbers keep clear of each other, the hoop, the players' hands and the scoreboards, and only a flying ball passes in front of one. A crowded one drops its surface's name. The type is at least 11 pixels, or about 8 on a picture under 242 pixels wide.
- If the browser resets its graphics, every picture comes back by itself.

## Limits

- **Nothing shows who made a link.** Its checksum catches slips, not cheating. A friend can take your turn in another browser, and their link then brings those shots, and any name that they gave you, with no warning. A hand-made link can have a name that's blank or too long.
- **Another browser or a private window gives fresh tries,** and so does a browser that has forgotten the game or won't store anything. The friend is warned only if they've already seen another version.
- **The page can't know who's there.** In a browser that has stored none of your shots, your own link gives you your friend's turn. If you then shoot, you have their roof there from then on.
- A loser can start a rematch without sending the ending. The winner then gets only the new game's link. Opening one of the old game's links brings the ending back, so that it can be sent.
- A browser that has never seen a game has to go through all of its shots, which for 100 of them took 5 to 20 seconds on a small computer. After that, a link opens in about half a second.
- A browser's storage has no lock. If two tabs shoot within a few milliseconds, only one shot stands, and if they save two names, each may keep its own.
- The name's field counts the spaces round a name among its 12, and counts an emoji as two or more.
- A and D go by the letter, not the key, so they don't work on a layout such as Russian. The dial still does.
- The page has only been tried in Chromium, and never on a real phone or with a screen reader.

## What's proved, and what's only tested

    stet prove
    stet test --scripts    # The page's tests need Chromium, and take ten to fifteen minutes.

### Proved

The proofs are about site/src/rules, and about calls that return. They take a flight's touches as given, and read the rules' numbers and the word ROOF from the code.

- **The referee** keeps rules 1 to 3, and flies each match that it's handed to check it. It passes turns as described, lets no route be set twice, never rewrites a challenge's result, and ends the game just when someone spells the word.
- **The search** finds every shot that matches and no others, and offers one if there are any.
- **Every flight** ends without a panic. A ball is dead only when it's out of surfaces or time, and the words name a limit that it reached. A quick double bounce is never listed twice. A shot's recording has the route and the ending that the referee rules on.
- **A game's moves** give back that very game, and read back from their saved text unchanged.
- **A new name** changes nothing else of the game, nor the other player. A person who is due to shoot here can always have one, and the computer never can. By link, only this browser's player can, and not once their turn has ended.
- **Both kinds of link** read back as they were written. A link to one shot makes a game just when that shot goes in. If a link to a game is accepted, its checksum is right, and it gives a referee's game with just its skyline, names and shots.
- **A link moves a game on** only if it has every shot that's been seen and more, and it has nothing new only if all of its shots have been seen. One that moves it on renames only a player who has one of its new shots, though finding who took each shot is only tested.
- **Saving a move** never takes back or changes a remembered shot, and forgets only the last game of a full list. Once a shot taken here has been saved, the roof that's remembered never changes.
- **The page** asks to replace a remembered game only after a yes to its warning. This is the one proof outside site/src/rules, and it rests on Stet's experimental model of a page.

The compiler checks that the computer's turn draws no random number of its own. As it runs, the page checks that a shot is taken only when one is due, that it lands only once, and that a search's result is used only while a basket is being checked.

### Only tested

Everything else is only tested, and that includes rules 4 to 11 as a player meets them.

- The physics is tested, and so are the numbers in the rules. A script flies all 296,100 shots from each roof of each skyline, as native code, and checks that their routes and endings haven't changed.
- Tests alone show that the page gives the rules the right skyline, roof and shot, stores each move, plays from the remembered roof, and shows the right words. They use a stand-in for Back, and never kill the browser.
- They show that an honest link is accepted with the sender's hints, that a bad one is refused, that the game forgotten is the one played longest ago, that tabs keep in step, and that each warning comes when it should.
- They show that the computer keeps to its shot, and plays with the chosen skill.
- The layout is tried on emulated screens, and each shot's numbers at just one of four sizes of picture. Tests don't tell one digit from another, or hear how a note sounds.

## The code

`stet release` writes the site to site/dist, which works in any folder. The source is in site/src, where most tests are beside the file that they test.

**rules/** knows nothing of the page, and its proofs/ has the lemmas.

- game.stet is the referee. flight.stet flies a shot, places.stet has the skylines, search.stet looks for a match, and computer.stet makes the computer's choices.
- journal.stet is what's saved of a game, and ledger.stet keeps that and the game together.
- report.stet is what came of a shot, clip.stet is a shot to replay, and words.stet is what the page says of them.
- shot_link.stet and game_link.stet are the two links' text. hearing.stet puts a link's shots before the referee, and recap.stet finds the turn to replay.
- versions.stet compares two versions of a game, and album.stet holds the remembered ones.

**art/** draws on a canvas, and has no state. Its tags.stet places the bounces' numbers.

**The page's state** has a file for each job, and most of the other files are views, which app.stet puts together.

- session.stet holds the game and saves it. When another game is taken up, it has the files that show the old one reset themselves.
- dials.stet has the aim, shooting.stet takes a shot, checking.stet runs the search, and latest.stet keeps the report. computer_turn.stet plays for the computer.
- playback.stet shows a flight. clips.stet has the replays that a player asks for, and recapping.stet has the one that a link opens with.
- shot_sharing.stet sends and opens a link to one shot, and game_sending.stet and game_receiving.stet do that for a game. They share address.stet and copier.stet, and leaving.stet has the table for leaving a game.
- memory.stet stores the album, other_tabs.stet keeps tabs in step, and renaming.stet is the dialog that changes a name.

The tests share helpers.tests and rules/samples.tests, and layout.tests has those of the layout. The scripts in test/ fly every shot, lay out every shot's numbers, and restart Chromium's graphics.

Saved games and links hold only dial settings, so a change to the physics or to a skyline would break rule 4, and rules/places.tests and test/every_shot.stet fail if there is one. A change to which match the search offers would alter a link's hints, and only a few matches are pinned by tests.

The page uses Stet's look, icons, dialog, toasts, tooltips and shortcuts. It leaves out extra/data_table, since the scorecard is a short list with nothing to sort, and extra/zoomable, since a drag on the picture aims.
