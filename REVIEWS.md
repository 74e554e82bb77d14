# Reviews

## 2027-01-08, at a090227

Two bugs, both of which lose work on a fence. None was found in the race, the rivals, the odds or the charts.

### Bugs

**1. Saving an edit can destroy a different kept fence.**

- Input: keep a fence called Creek. In tab A, press **Edit** on it, and leave the editor open. In tab B, rename Creek to "Old Creek", then copy the Dingo Fence and save that as "Creek". Back in tab A, change the name to "Brook" and save.
- Right answer: the list has Old Creek, Creek (100 posts) and Brook. README.md says "If another tab has deleted or renamed the fence that you're editing, yours is saved as a new one."
- What it did: the list has only Old Creek and Brook, after a reload too. The 100-post Creek, which tab A never opened, is gone for good, with no question or message. The same happens if tab B deletes Creek and builds a new one of that name. The steps can be any time apart.

**2. Rubbing out a mistyped length wipes most of the layout.**

- Input: **Copy** the Dingo Fence, which has 100 posts, 55 of them ditches. Select what's in **Posts**, and type 200. The editor says that a fence has 20 to 100 posts, and all 55 are still there. Press Backspace three times, and type 100.
- Right answer: the same 100 posts and 55 ditches. The only lengths that were asked for are 200, which was refused, and 100, which it had already. Typing a refused length loses no ditch, so taking it back shouldn't either.
- What it did: the first Backspace leaves "20" in the field, and the 43 ditches past post 20 go. They don't come back at 100, and **Save** keeps the emptied fence. There's no undo, and **Cancel** throws away whatever else was laid out since the last save.

### For the owner to decide

Each of these was seen, and README.md allows it or doesn't say.

- **If two tabs edit the same fence, the later save wins without a word,** however far apart they are. Tab B lengthened Creek to 60 posts and saved. Tab A, whose editor was already open, pressed **Save** with no change, and Creek was back to 20.
- **A damaged list loses every fence, without a word.** With the last five characters of the saved list cut off, neither of two fences was listed, though the first was whole. The next save wrote over the text, and no copy was kept. A damaged race also gives a fresh one without a word, but its text is kept. I could only cause either by hand.
- **If two tabs move in the same instant, one move is dropped without a word.** In eight tries of Hop against Rest, the tabs always ended up agreeing.
- **When the browser can't save, a second tab shows the race from before the last roll,** so a bad roll can be escaped there. The first tab does warn that it couldn't save.
- **A fence can have an invisible name.** A lone zero-width space (U+200B) is accepted.
- **SPEC.md still says that the rival rests only when its chances favor resting.** Joey doesn't, as its ticket asks.

### What was tried

All of it was on the built page, in Chromium.

- 36 whole races against Boomer, Joey and a friend, on the Home Paddock, the Rabbit Fence, Creek, a bare fence, one with every other post wet and the wettest of 100 posts. A separate solver and rule checker agreed with every move of both rivals, every bar, the first page of each table and the points on each scorecard.
- Two tabs: a cancelled **New race** and a reload with Joey's dice showing, closing a tab in Joey's turn, a frozen tab, and Back from another page. Storage that's full, blocked or cut short.
- Enter held in the dialogs and on a die, the game's keys in every dialog, and double clicks and taps on **Cancel** and **Save** at four sizes.
- 14 odd names shared to a second browser, and 14 odd or garbled links.
- Tab and Shift+Tab through **New race** with twelve fences, from 320 by 640 down to 320 by 256. A chart of 61 gambles with the longest names on a phone, and sorting its table.
- The editor's figure after 49 quick presses on 100 posts, and **Surprise me** at 20, 21 and 100. Each took under a second.

## 2027-01-08, second review, at 0628269

No new bug. The code hasn't changed since the review above, so its two bugs are still open.

### For the owner to decide

Each of these was seen, and README.md allows it or doesn't say. The worst is first.

- **Delete can remove a fence that wasn't there when it asked.** Tab A is showing "Delete Creek?". Tab B renames Creek to "Old Creek", and saves a copy of the Dingo Fence as "Creek". A yes in tab A then deletes the new 100-post Creek for good, and leaves the one that was meant. The question does give the name that goes, but whoever fixes bug 1 above should try this too.
- **In a high-contrast theme, the chart has no bars.** With Chromium emulating forced colors, only the picked gamble's bar was drawn, of 35. The legend's colors and the close-up's gauges went too. The ticks, crosses and figures stayed.
- **A link that's cut short can open as a different fence, with no warning.** `?fence=28,3,6,8-10,12-15,17-18,20,23,26-27&name=Paddock`, cut after `8-10`, opens with 5 of its 15 ditch posts. The only sign is an empty name, though **Share** always writes one.
- **Escape or a reload throws away an unsaved layout without asking.** The editor does guard it against a stray tap beside it.
- **Giving up the last chance can count as a good call.** Take 100 posts, with every sixth and 96–99 firm, and the rest ditches. Rusty is resting at 99, and so wins with any roll. Misty rests at 6, which wins 0.0% against 0.2% for hopping, and the verdict is "A toss-up". That follows the half-point rule.
- **Two fences can be listed under names that look the same.** "Rabbit Fence" is accepted with two spaces in the middle, or a no-break space, and is then listed as "Rabbit Fence". A link can bring such a name, or one with a line break or a NUL in it.
- **Two idle tabs both roll for the rival.** Open three windows, rest in one and close it. In three tries of three, both of the others rolled for Boomer, and one of the rolls was replaced within 25 ms. They then agreed. README.md's warning about two tabs moving at once covers it, but here nobody has to press anything.

### What was tried

All of it was on the built page, in Chromium, and nothing else went wrong.

- About 3,900 random presses, reloads, links and changes to the list in two tabs, with the sound on and the clock sped up. Nothing panicked. A separate model agreed throughout with the scores, the captions under the dice and the ditch risk on **Hop**, and **New race** always listed just what was kept.
- A tab that was frozen or left in Boomer's turn, and woken or brought back after another had begun a new race. It never saved its old race over the new one.
- Switching tabs with full storage, restarting the browser, and using the editor when its worker can't be loaded.
- Double clicks and taps on **Delete**, **Edit**, **Copy** and **Build a fence** at three sizes. None confirmed a deletion or switched a post, even with the confirming button right under the finger.
- The keys with Ctrl, Alt, Caps Lock and the number pad, and after a click on the picture or a switch. Typing the game's keys into a name while Boomer played. Escape in stacked dialogs, and as the first press after opening a link.
- 11 odd lengths in **Posts**, numbers past 2⁵³ in links, names such as `__proto__`, `a"\` and 24 emoji, and an emoji across the end of a kangaroo's name.
- A race of 1,884 moves and 363 gambles on the wettest 100 posts. It loaded in under a second, and its chart came within two of the last press.
