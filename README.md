# Long Fence Hops

Long Fence Hops is a push-your-luck dice game on a web page. Two kangaroos race along a fence that's dotted with ditches, and the die that you keep for one hop is added to your next, so speed and danger build together. You can race a friend on one screen, or one of the page's two *rivals*, Boomer and Joey. Afterward, a chart shows which gambles were worth taking, and how much of the result was luck.

## Start it

You need Stet, and Node 22.15 or later. Run this in the project's folder, and open the address that it prints.

    stet run

The page opens on a race against Boomer. Stet's pages are experimental, and this one has only been tried in Chromium.

## Play a race

1. Press **Hop** (H) to roll three dice.
2. Press a die (1, 2 or 3) to keep it. You move that far plus your *spring*, which is the die that you kept for your last hop.
3. Hop on as often as you dare, or press **Rest** (R). A rest saves your place, loses your spring and ends your turn.

If you land in a ditch, you go back to your last rest with no spring, and your turn ends. The first kangaroo to reach or pass the last post wins.

**New race** picks the opponent, the names and the fence, and lets you build a fence of your own. **Show the odds** puts your chance of winning on each choice.

### An example: a race on Creek

1. With the page running, open <http://127.0.0.1:8080/?fence=20,3-7,10-13,15-19&name=Creek>. The editor shows a fence of 20 posts, with ditches at 3–7, 10–13 and 15–19, and says "Going first wins 55.6%".
2. Press **Save**. **New race** opens with Creek picked.
3. Press **Start**. The page says "Rusty, roll to hop", and Rusty is you. The ditch risk is 30%, since only a 1 or a 2 lands on firm ground.
4. Press **Hop**. Your dice will vary, but if you keep a 2, the page says "Rusty hopped 2 posts to post 2." You now have a spring of 2, so a 4 would carry you over the first ditch to post 8.
5. Play on until one of you is home, and press **See the gambles**.

## Rules that must always hold

- A hop covers exactly the kept die plus the previous one, or the kept die alone at the start and after a rest or a fall.
- A rival rests only when its calculated chances favor resting, and never sees a roll early.
- Boomer plays by its calculated chances.
- Joey never keeps a die that lands in a ditch when another wouldn't.
- A race's opponent and fence never change once it has begun.
- On any fence that can be raced, however it arrived, a kangaroo can get home from every post where it can rest.
- A shared link gives back exactly the fence and name that were shared.
- Saving or deleting never destroys a kept fence other than the one that you opened, as it was then.
- Nothing that you type in **Posts** loses a ditch while the editor is open.

## The other rules

These go beyond the owner's brief, which is SPEC.md.

### Races

- You can only rest after a hop, and not once you've rolled again. Otherwise two players could pass for ever.
- **Race again** has the same opponent, names and fence, and the other side goes first. Editing, renaming or deleting a fence doesn't affect a race on it, its chart or its rematch.
- **New race** opens with the present opponent picked, and offers only the fences that are listed now. Two kangaroos may share a name.
- Every tab of one browser shows the same race, and can play it. A reload keeps it.
- Old saves still load, with the same opponent and every past move, even one that its rival wouldn't choose.
- A save that can't be read gives a fresh race when the page opens. If the browser can't save, the page says so and the race goes on, but a reload goes back to the last save.

### Rivals and chances

- Every chance that's shown supposes that both sides play their best from then on, whoever is racing.
- A gamble was worth taking if hopping had the better chance before the dice fell. A call within half a percentage point is a toss-up, and isn't faulted. A rival's calls are judged as a person's are.
- Joey races on any fence, in Boomer's color and at Boomer's pace, and is easier to beat.
- Joey keeps the smallest die that takes it home. If none does, it keeps the smallest that lands on firm ground, and if all three are ditches, the smallest. Of equal dice, it keeps the leftmost.
- Joey rests if the next hop's ditch risk is over 50% and its chances favor resting. Otherwise it hops on, however much is at stake.
- A rival plays on behind **New race** and the editor.

### Your own fences

- In **New race**, **Build a fence** opens the editor on 40 bare posts, **Copy** on a copy of any listed fence, and **Edit** on one of your own. Cancel changes nothing, and nothing in the editor makes a move or uses the race's dice.
- A fence has 20 to 100 posts, and any but the start and the finish can be a ditch. A ditch is five posts wide at most, and the editor marks and names a wider one.
- A name has 1 to 24 characters (Unicode's code points) after trimming, and differs from every other listed name, ignoring case.
- Shortening a fence hides the ditches at or past the finish, and lengthening brings them back. New posts are firm. Only what's showing is marked, saved or used for the figure of how often going first wins, and nothing hidden outlasts the editor.
- **Surprise me** replaces the whole layout, hidden ditches too, with a random one of the same length on which going first wins under 60% of races.
- Up to twelve fences are kept, the same in every tab. They're listed after the standard three, oldest first, and an edited one keeps its place.
- If a fence breaks a rule, or the browser can't save it, the editor says why and keeps the layout. A stored fence that breaks one is left out of the list, and a saved race on it can't be read.
- If another tab changes or deletes a fence after you press **Edit**, yours is saved as a new one, with the usual refusals. If it does so after you press **Delete**, nothing is removed, and the page says why.
- **Share** shows a link like Creek's, with the length and then each ditch in order. It opens that fence in the editor until it's saved or cancelled, and its name is only checked at **Save**. A link is refused if its layout breaks a rule, or if **Share** wouldn't write it that way, as with `20,3-4,5` or `20,9,3`.

### The screen

- In **New race**, **Start**, **Cancel** and the warning that a race is under way stay in view while the rest scrolls.
- After a win, the picture's label tells a screen reader who won, as in "Rusty is home."
- In a high-contrast theme, the chart's bars, its legend and the close-up's gauges keep their own colors.

## Known limits

- A link that's cut short can open with fewer ditches, and with no warning.
- Two fences' names can look alike, such as when one has two spaces between its words.
- If the browser's list of fences is damaged, none is listed, and they're lost at the next save.
- A browser has no lock on its storage, so if two tabs both move, or both change the list of fences, within a few milliseconds, only one change is kept.

## What's proved

A proof holds for every input. No proof says what's drawn, which button does what, or that the calculated chances are right. Each proof about the page covers one move, and supposes that the page runs as Stet's experimental model says.

**The race.** Hops, ditches and rests do just what the rules say. Every legal move is accepted and recorded once, and any other changes nothing, so nobody can rest or roll again to get out of a bad roll. A saved place is never lost, nobody is left in a ditch, and the waiting kangaroo never moves. There's at most one winner, and a finished race never changes. No move changes the opponent, the fence or its name, and **Race again** changes only who goes first.

**A person's moves.** A choice makes exactly the chosen move if it's legal, it's a person's turn and nothing is being acted out. Otherwise it makes none. Only a hop rolls the dice, and it rolls once and plays that roll.

**The rivals.** For each of its moves, the race's own rival is asked once, with that fence's odds, and its answer is played. The answer is legal, and a rival rolls only once it has decided to hop, and plays those very dice. Boomer rests just when it may and its calculated chance is higher for resting, and keeps a die that it rates highest. Joey picks its dice and its rests just as its rules say.

**Saving a race.** After each move, and before it's acted out, the page asks to save the whole race. Replaying a save gives that very race back, with any dice that were waiting, and any other list of moves still gives a legal race. Loading another tab's save gives that tab's race, or changes nothing if it can't be read.

**Fences.** Every race begins on a fence of 20 to 100 posts with no ditch wider than five, and there's a way home from every post. The standard fences match their sketches. The part of a link after the `?` reads back as the fence and name that it was written from, and never as a layout that breaks the rules.

**The editor's layout.** Typing a length changes no ditch, and a switch changes one post alone. Cut to an allowed length, the layout has just its ditches before that finish.

**The list of fences.** It never has more than twelve, or two of one name, and takes a fence just when the layout and the name are allowed and there's room. Saving or deleting reads the list afresh, replaces or removes only a fence with both the name and the layout that are asked for, and leaves the rest in order. **Delete** only goes ahead after a yes.

**The chart's figures.** They have each choice between hopping and resting once, in order, with its position, its calculated chances and what then happened. Faults and toss-ups follow the half-point rule, no verdict tells of something that didn't happen, and a scorecard's count of good calls agrees with the chart.

**Nothing goes around these.** The compiler checks that only the controls, the keys and a rival make a move or roll the dice, and that only the controls and **New race** start a race. It also checks that only the editor saves a fence, and that only it and the dice use random numbers.

## What's only tested

- **The chances** are compared with a case worked by hand, with figures from a separate solver, and with a slow model that tries all 216 rolls. The model checks every pair of rests on the standard fences and three extreme ones, and every position on the Home Paddock and on short generated fences.
- **The other figures** are tested too: that the dice are fair, the ditch risk, a scorecard's points, and the line that follows the chance. On each standard fence, more spring means more risk on average, and going first wins under 56% of races.
- **The rivals** get home on the standard and extreme fences, and a rule of thumb beats Joey more often than Boomer. Tests also cover how Boomer breaks a tie, and that its calculation ends.
- **The page** is tested for what it says and draws, its buttons and keys, the focus, and fitting a phone. A whole race of random keys and reloads against each opponent is compared with a plain model. The sounds are only tested to play without an error.
- **The browser's storage** is beyond the proofs. Tests check that races and fences are written and read back, that old saves load, and that the right save is loaded at the right time. Two tabs that get random keys and reloads stay on one race, and lose no move or roll.
- **The editor** is tested for its controls and messages, what shows while a length is refused, and that it draws and saves the layout that's showing. Tests also cover counting and comparing names, a link's way into and out of an address, and that **Save** and **Delete** ask for the fence as it was when you opened it.
- **High contrast** is tested by test/forced_colors.py, which reads the built page's pixels in Chromium's emulation. No real theme has been tried.

Some things are checked as the page runs: any index or range that isn't proved, and that a rival is only asked to move on its own turn in an unfinished race. **Surprise me** checks each layout that it tries until one passes, and it's only tested that it finds one at every length.

## Working on the code

    stet run --watch     # serves the page, and follows your edits
    stet prove           # proves the claims
    stet test --scripts  # runs the tests, which need Chromium and Python 3
    stet release         # writes the site to site/dist

| In site/src | What it has |
|-|-|
| rules/ | The race, the odds, Boomer, Joey, the review, and fences with their editing and their links. It has no vars or views |
| logbook.stet, saved.stet | The race that's being run, the only ways to change it, and saving and loading it |
| game.stet | Who may move, and making a move or starting a race |
| rivals.stet | Playing a rival's turns, and handing that job between tabs |
| stage.stet | Acting out each move, with its timing and its sounds |
| scene/ | The picture of the fence |
| afterward/ | The charts |
| fences/ | The editor, the list of fences, keeping them in the browser, and sharing |
| app.stet and the rest | The page, its controls and **New race** |

A module's tests are in the .tests file beside it, and their shared helpers are in helpers.tests. Races in two tabs are in logbook.tests, and fences in two tabs are in fences/kept.tests.

The spec functions and the slow models, such as `follows_rules`, `is_joeys_pick` and `Model` in game.tests, look like copies of the code that they check. Keep them apart from it, so that one slip can't change both.

The page uses Stet's look, icons, dialog, shortcuts, list keys and data table. It leaves out tooltips, because a bar's details need a picture and have to work by touch, and extra/zoomable, because the picture follows the kangaroo by itself and the whole fence is drawn above it. The editor is a plain `<dialog>`, because the widget closes at a stray tap beside it. The fences aren't in a `storage.slot`, because that goes on showing a value that it couldn't save.
