# Match My Rooftop Shot

Trade trick basketball shots across a skyline. Sink one off the roofs, signs and water tanks, and your rival has to hit the same surfaces, in the same order, from the other roof. Each failure earns a letter, and whoever spells ROOF loses.

It's a web page written in Stet, whose pages are experimental. It has only been tried in Chromium.

    stet run --watch    # serves it at http://127.0.0.1:8080, with Node 22.15 or later
    stet test           # the page tests need Chromium
    stet prove
    stet release        # writes the site to site/dist, which works in any folder

## Playing

Drag on the picture or use the dials to set angle, strength and spin, and press Shoot. On a keyboard, the arrows aim, A and D spin, and Space shoots. The ball is very grippy, so spin kicks it sideways at each bounce. The dotted guide shows two bounces, but never the finish.

**New game** has three skylines, and a choice of a friend on the same screen or three computer players. The scorecard replays each challenge, with one way to match it, and copies a link that dares someone else to try. A game outlasts a reload, but not the closing of its tab.

## The rules

From the brief:

1. A copy counts only if it drops in, and its list of surfaces matches exactly, ignoring the rim.
2. A basket becomes a challenge only after the page has found a matching shot from the other ledge.
3. Each failed challenge adds exactly one letter.

Where the brief was silent:

- You get three tries to set a shot, and three to copy one. A challenge is failed when all three are used. Whoever was copying sets next.
- Each missed copy gives a hint: first the spin of the shot that the page found, and then its strength.
- A route can be set once in a game. A basket that repeats one, or that nothing can match, costs no try.
- The street and the backboard are surfaces, and a building's roof is a different one from its walls. A shot that hits nothing has an empty route, which can be set too.
- Each hit is listed, unless the last thing that the ball met was that same surface, at most a tenth of a second before (24 ticks of the flight, which is shown a little slower). So a roll is one touch, and so is a quick double bounce, however hard. Anything in between makes them two, even the rim, though the rim itself isn't listed.
- A shot is over if it leaves by a side, comes up through the hoop, comes to rest, lasts nine seconds, or touches an eighth surface.
- The computer copies by aiming for the shot that the page found, with a shaky hand. So the less room for error a route leaves, the more often it fails.

## What's proved, and what's tested

**Proved,** for the referee in site/src/rules/game.stet, which flies each shot for itself:

- A shot is ruled a copy just when it's a basket whose touches, without the rim, are the challenge's route.
- A basket becomes a challenge just when the referee is handed a shot that repeats it from the other ledge. It flies that shot to check, every time. So every challenge in a game, and each one that cost a letter, was really made and can be matched.
- Missing the last try at a copy gives the shooter one letter. No other shot changes anyone's letters.
- The game is over just when one player has four letters, and then no shot is taken.
- A setter's last miss passes the turn, and a basket never costs them a try. Whoever was copying sets next.
- No route is set twice in a game. The scorecard gains a true line when a challenge ends, and never changes otherwise.
- A finished search has every one of the 296,100 settings of the dials that the referee would call a copy, once each, and no others.
- Every flight ends, without a panic, and no basket has more than seven surfaces in its route.
- The recording of a shot, which the page draws, has the ending and the route that the referee rules on.
- Replaying the game's list of moves gives back that very game, once any shot that's in the air has landed, and the list reads back from its saved text unchanged.

Those proofs take a flight's list of touches as given.

**Only tested:**

- The physics, and so which surfaces a ball is said to have touched. No bounce adds energy, the ball never passes into anything, and a lob lands where a textbook says.
- The other rules under "Where the brief was silent".
- The computer, saving, links, and the page itself: its words, controls and layout, and sample points of its picture.

Tests check which notes a shot plays, but not how they sound.

## The code

- site/src/rules/ has the physics, the skylines, the referee, the search and the computer's choices. It knows nothing of the page.
- site/src/art/ draws on a canvas, and has no state.
- In site/src/, session.stet holds the game, playback.stet shows a flight, and rival.stet takes the computer's turn. Most of the rest are views.

A saved game is a list of shots, and the samples in the tests are shots on Bakery Row. So a change to the physics or to a skyline changes what those do, and what old links do.

The page uses Stet's look, icons, dialog, toasts, tooltips and shortcuts. It leaves out extra/data_table, since the scorecard is a short list with nothing to sort, and extra/zoomable, since a drag on the picture aims.
