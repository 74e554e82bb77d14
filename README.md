# Long Fence Hops

A push-your-luck dice race for two kangaroos, in HTML and SVG. Race a friend on one screen, or race Boomer or Joey, who are played by the page. Afterward, a chart shows which gambles were worth taking, and how much of the result was luck.

It's written in Stet, whose pages are experimental, and it has only been tried in Chromium.

    stet run --watch    # serves the page, and needs Node 22.15 or later
    stet prove          # proves the claims
    stet test --scripts # runs the tests, which need Chromium and Python 3
    stet release        # writes the site to site/dist

## How to play

- **Hop** (H) rolls three dice. Keep one (1, 2 or 3), and you move that far plus your *spring*, which is the die that you kept last time. Hop as often as you dare.
- Landing in a **ditch** sends you back to your last rest with no spring, and ends your turn.
- **Rest** (R) saves your place, loses your spring and ends your turn. You can rest after any hop, but not once you've rolled again.
- The first to reach the last post, or pass it, wins. The picture's label then tells a screen reader "Rusty is home.", with the winner's name. The other side goes first in a rematch.

**New race** picks the opponent, the names and the fence. Its **Start** and **Cancel** stay in view while the rest scrolls, and so does the warning that a race is under way. Two kangaroos may share a name. **Show the odds** puts your chance of winning on the choices as you play. A reload keeps the race. Every tab of one browser shows that same race, and it can be played from any of them.

The brief doesn't say when a turn ends, so that rule is this page's own. So is having to hop once before resting, without which two players could pass for ever.

A *chance of winning* always supposes that both sides play their best from then on. A gamble was worth taking if hopping had the better chance before the dice fell. A call that was within half a percentage point is a toss-up, and isn't faulted. In a high-contrast theme, the chart's bars, its legend and the close-up's gauges keep their own colors.

## The rivals

These must always hold:

- Every rival rests only when its calculated chances favor resting.
- Boomer plays by its calculated chances, exactly as it did before there was a second rival.
- Joey never keeps a die that lands in a ditch when another wouldn't.
- A race's opponent never changes once it has begun.
- Neither rival sees a roll early.

**Boomer** knows the odds, and is the default. **Joey** is young and timid, and races on any fence, in Boomer's color and at Boomer's pace.

- Joey keeps the smallest die that takes it home. If none does, it keeps the smallest that lands on firm ground, and if all three are ditches, the smallest. Of equal dice, it keeps the leftmost.
- After a hop, Joey rests if the next hop's ditch risk is over 50% and its calculated chance is higher for resting. Otherwise it hops on, however much is at stake. It's easier to beat than Boomer.
- The odds, the editor's figure and the charts suppose best play by both sides, whoever is racing. Joey's mistakes show in the chart and on its scorecard as a person's would.

A reload, another tab and **Race again** keep the opponent, and **New race** opens with the present race's picked. A race that was saved against Boomer, however long ago, loads against Boomer. A saved race keeps its past moves, even a rest that Joey wouldn't take today.

## Your own fences

These must always hold:

- On any fence that can be raced, however it arrived, a kangaroo can get home from every post where it can rest.
- A race's fence never changes once it has begun.
- A shared link gives back exactly the fence and name that were shared.
- Saving or deleting never destroys a kept fence other than the one that you opened, as it was then.
- Nothing that you type in **Posts** loses a ditch while the editor is open.

**Building.** In **New race**, **Build a fence** opens the editor on 40 bare posts, **Copy** on a copy of any listed fence, and **Edit** on one of your own.

- A fence has 20 to 100 posts, and any but the start and the finish can be a ditch.
- Shortening only hides the ditches at or past the finish, and lengthening brings them back. Posts that the layout never had are firm. The marks for wide ditches, the chance and **Save** use only what's showing, and nothing hidden outlasts the editor.
- A ditch is five posts wide at most. A wider one is marked and named, and the fence can't be saved until it's mended.
- The editor says how often going first wins, for the layout that's showing and no other. **Surprise me** lays out a random fence of the same length on which that's under 60%. That replaces the whole layout, hidden ditches too.
- Cancel changes nothing, and nothing in the editor makes a move or uses the race's dice. If it's a rival's turn, the rival plays on behind it, as it does behind **New race**.

**Keeping.** Up to twelve fences are kept, the same in every tab, and listed after the standard three, oldest first. An edited one keeps its place.

- A name has 1 to 24 characters (Unicode's code points) after trimming, and differs from every other listed name, ignoring case.
- If a fence is refused, or the browser can't save it, the editor says why and keeps the layout.
- **Save** replaces a kept fence, and **Delete** removes one, only if it has the same name and layout as when you pressed **Edit** or **Delete**. If another tab has changed or deleted it since, yours is saved as a new fence, with the usual refusals for a taken name or a full list, and **Delete** removes nothing and says why.
- A race, its chart and **Race again** keep the fence and name that it began with, whatever happens to the list. **New race** offers only what's listed now.
- A saved fence that breaks these rules is left out, and a saved race on one can't be read.

**Sharing.** **Share** shows a link that ends like `?fence=20,3-7,10-13,15-19&name=Creek`: the length, and then each ditch in order. It opens that fence in the editor, unsaved, until it's saved or cancelled. A layout that breaks the rules is refused, and so is one that **Share** wouldn't write that way, such as `20,3-4,5` or `20,9,3`. A link's name is only checked when the fence is saved, so it can be mended.

## What's proved

Three limits apply to all of this. No proof says what's drawn, or which button does what. No proof says that the calculated chances are right. And the proofs about saving stop short of the browser: writing a race or the list of fences there, and reading it back, are only tested.

**The race,** on any fence:

- A hop covers exactly the kept die plus the previous one, or the kept die alone at the start and after a rest or a fall.
- A ditch and a rest do just what's said above. Every legal move is accepted, and any other changes nothing, so nobody can rest or roll again to get out of a bad roll.
- A saved place is never lost, nobody is left in a ditch, and the waiting kangaroo never moves. There's at most one winner, and a finished race never changes.
- A race's history is an unbroken chain of legal moves. Each is recorded once, and leaves the earlier ones as they were.
- Replaying a race's saved moves gives that very race back, with any dice that were waiting. Any other list of moves still gives a legal race from the start.

**Fences:**

- Every race, new or loaded, begins on a fence of 20 to 100 posts with no ditch wider than five. From every post of it, there's a way home by single hops and rests.
- A standard fence's ditches are where its sketch in rules/course.stet puts them.
- No move changes a race's fence or its name, and a loaded race is on the fence that was saved with it.
- The part of a link after the `?` reads back as exactly the fence and name that it was written from, and never as a layout that breaks the rules. Putting it in an address and taking it out again are only tested.
- Switching a post changes that post alone. Moving the finish to a typed length leaves the editor's layout as it was, hidden ditches too, and a layout that's cut to a length has just its ditches before that finish. Which length shows while you type, and that it's the cut layout that's drawn and saved, are only tested.
- The list never has more than twelve fences, or two of one name. It takes a fence just when the layout and the name are allowed and there's room. Counting a name's characters, and telling that two names are the same, are only tested.
- Saving an edit replaces, and deleting removes, just the fence that has both the name and the layout that are asked for. If there's none, the edit counts as a new fence and the deletion is refused. A new fence changes no other, and the rest stay in order.
- Both read the browser's list afresh, and what they write back has every other fence that they read. That they ask for the fence as it was when you pressed **Edit** or **Delete** is only tested.
- **Delete** only goes ahead after a yes.

**The rivals:**

- Whichever rival the page moves for, a rest is only played when its calculated chance on that fence is higher for resting than for hopping.
- Boomer rests when it may and its calculated chance is higher for resting, and never otherwise. It keeps a die that it rates highest. How it breaks a tie between dice, and that its calculation ends, are only tested.
- Joey keeps just the die that's described above, and never one that lands in a ditch when another wouldn't. It rests when it may, five or six of a die's faces lead to a ditch (a risk of over 50%) and its calculated chance is higher for resting, and never otherwise.
- The moves of both are legal, and neither sees a roll early. Each rolls only once it has decided to hop, rolls once, and plays those very dice.
- For each of a rival's moves, the page asks the race's own rival once, about the race as it stands, and plays its answer. So it can't throw a bad roll away. Each is given that fence's odds.
- No move changes a race's opponent. **Race again** begins a race with the same opponent, names and fence, and the other side first.

**A person's moves:**

- A choice makes exactly one move, the chosen one, if it's legal, it's a person's turn and no other move is being acted out. Otherwise it makes none.
- A hop rolls the dice once and plays that roll. No other choice rolls any.

**Saving a race:**

- After each move by either side, and before it's acted out, the page asks to save the opponent, the names, the fence, who went first and every move so far.
- Loading another tab's save gives all of those as that tab saved them. If there's no save that can be read, the race stays as it was.

**The chart's figures:**

- They have each choice between hopping and resting once, in order, and nothing else. Each has the position and the calculated chances from before the dice fell, and says rightly whether the kangaroo rested, landed or fell.
- A call is faulted just when it gave up half a point or more of its calculated chance, however the dice then fell. It's a toss-up just when the two chances were closer than that. No verdict tells of something that didn't happen.
- A scorecard's count of good calls agrees with the chart. Its points for calls, dice and luck are only tested.

**Nothing goes around these.** The compiler checks the whole page for each of the following:

- Only the controls, the keys and a rival make a move or roll the dice.
- Only the controls and **New race** start a race, and only the editor saves a fence.
- Only the dice and the editor use random numbers.

The race also changes when a save is loaded, and that the right save is loaded, at the right time, is only tested. Each proof about the page covers a single move, and supposes that the page runs as Stet's experimental model says.

## What's only tested

- The chances: against a case worked by hand, a few figures from a separate solver, and a slow model that tries all 216 rolls. That model checks every pair of rests on the three standard fences and three extreme ones, and every position on the Home Paddock and on short generated fences.
- That Joey gets home on the standard fences and three extreme ones, and that on each standard fence a rule of thumb wins more races against it than against Boomer.
- That **New race** starts the race against the opponent that's picked, that each rival has its own name, and that an old save loads against Boomer.
- That the dice are fair, that the ditch risk is right, that luck and judgment add up to the result, and the line that shows the chance move by move.
- That on each standard fence more spring means more risk on average, and going first wins under 56% of races.
- The editor: its controls and messages, that its chance is for the layout that's showing, that Cancel changes nothing, and that a surprise is found at every length. Random keys in **Posts**, switches and surprises are compared with a plain set of ditches.
- That kept fences reach the browser and the other tabs, that a broken one is left out, and that a garbled link is refused. **Save** and **Delete** are tried after another tab has changed the fence's name or layout, deleted it or filled the list.
- How moves fit together: that a rival takes its turns, that every legal move has its button, that each button and key makes the right choice and a held key makes no more, where the focus goes, and that a move in the air isn't acted out in a new race.
- That a save reaches the browser, reads back from its text, and is loaded when the page opens. Two tabs that get random keys and reloads stay on one race against one opponent, lose no move and waste no roll.
- What the page says and draws, including the chart and the picture's label, and fitting a phone, with **Start** and **Cancel** in view and the focus clear of them. A whole race of random keys and reloads against each opponent is compared with a plain model, move by move and bar by bar. The sounds are only tested to play without an error.
- That with forced colors on, dark and light, the bars, the legend and the gauges show in each side's color, and the picked gamble has its frame. test/forced_colors.py reads the built page's pixels in Chromium's emulation. No real high-contrast theme has been tried.

## What's checked as it runs

Indexes and the ranges of numbers are checked wherever they aren't proved, as is that a rival is only asked to move on its own turn, in a race that isn't over. A save that can't be read gives a fresh race when the page opens. **Surprise me** checks each layout that it tries, and goes on until one is allowed and under 60%.

If the browser can't save, the page says so and the race goes on, but a reload goes back to the last save. A browser has no lock on its storage, so if two tabs both move, or both change the list of fences, within a few milliseconds, only one of the two is kept.

## The code

| In site/src | What it has |
|-|-|
| rules/ | The race, the odds, Boomer and Joey, the review, and the rules for fences and their links, with no vars or views |
| logbook.stet | The race that's being run, the only ways to change it, and saving and loading it |
| game.stet | Who may move |
| rivals.stet | Playing a rival's turns, and handing that between tabs |
| stage.stet | Acting out each move, with its timing and its sounds |
| fences/ | The editor, the list of fences, keeping them in the browser, and sharing |
| scene/ | The picture of the fence |
| afterward/ | The charts |
| app.stet and the rest | The page, its controls and the form of a save |

It uses Stet's look, icons, dialog, shortcuts, list keys and data table. It leaves out tooltips, because a bar's details need a picture and have to work by touch, and extra/zoomable, because the picture follows the kangaroo by itself and the whole fence is drawn above it. The editor is a plain `<dialog>`, because the widget closes at a stray tap beside it, and the fences aren't in a `storage.slot`, because that goes on showing a value that it couldn't save.
