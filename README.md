# Long Fence Hops

A push-your-luck dice race for two kangaroos, in HTML and SVG. Race a friend on one screen, or race Boomer, who's played by the page. Afterward, a chart shows which gambles were worth taking, and how much of the result was luck.

It's written in Stet, whose pages are experimental, and it has only been tried in Chromium.

    stet run --watch    # serves the page, and needs Node 22.15 or later
    stet prove          # proves the claims
    stet test           # runs the tests, many of which need Chromium
    stet release        # writes the site to site/dist

## How to play

- **Hop** (H) rolls three dice. Keep one (1, 2 or 3), and you move that far plus your *spring*, which is the die that you kept last time. Hop as often as you dare.
- Landing in a **ditch** sends you back to your last rest with no spring, and ends your turn.
- **Rest** (R) saves your place, loses your spring and ends your turn. You can rest after any hop, but not once you've rolled again.
- The first to reach the last post, or pass it, wins. The other side goes first in a rematch.

**New race** picks the opponent, the names and one of three fences. **Show the odds** puts your chance of winning on the choices as you play. A reload keeps the race. Each tab runs its own, and the one that moved last is the one that's saved.

The brief doesn't say when a turn ends, so that rule is this page's own. So is having to hop once before resting, without which two players could pass for ever.

A *chance of winning* always supposes that both sides play their best from then on. A gamble was worth taking if hopping had the better chance before the dice fell. A call that was within half a percentage point is a toss-up, and isn't faulted.

## What's proved

These hold on any fence, for the code in site/src/rules. Reading where a fence's ditches are from its sketch is only tested.

- A hop covers exactly the kept die plus the previous one, or the kept die alone at the start and after a rest or a fall.
- A ditch and a rest do just what's said above. Every legal move is accepted, and any other changes nothing, so nobody can rest or roll again to get out of a bad roll.
- A saved place is never lost, nobody is left in a ditch, and the waiting kangaroo never moves. There's at most one winner, and a finished race never changes.
- The rival rests when it may and its calculated chance is higher for resting, and never otherwise. It keeps a die that it rates highest, and its moves are legal. That the calculation is right, and that it ends, are only tested.
- The rival never sees a roll early. It takes dice from the cup only once it has decided to hop, takes them once, and plays those very dice. The compiler also checks that only the cup uses random numbers.
- A call is faulted just when it gave up half a point or more of its calculated chance, however the dice then fell. Finding a race's calls is only tested.

## What's only tested

- The chances, against a case worked by hand, a slow model that tries all 216 rolls, and figures from a separate solver.
- That the dice are fair, that the ditch risk is right, and that luck and judgment add up to the result.
- That on each fence more spring means more risk on average, no rest leaves you stranded, and going first wins under 56% of races.
- The page itself: that its buttons and keys make the right moves, what it says and draws, saving, starting over in mid-hop, and fitting a phone. The sounds are only tested to play without an error.

## The code

| In site/src | What it has |
|-|-|
| rules/ | The race, the odds, the rival and the review, with no vars or views |
| game.stet | The race on the screen, and the timing of its moves |
| scene/ | The picture of the fence |
| afterward/ | The charts |
| app.stet and the rest | The page, its controls and what it saves |

It uses Stet's look, icons, dialog, shortcuts and data table. It leaves out tooltips, because a bar's details need a picture and have to work by touch, and extra/zoomable, because the picture follows the kangaroo by itself and the whole fence is drawn above it.
