# Reviews

## 2027-01-08, at a090227

Two bugs, both of which lose work on a fence. None was found in the race, the rivals, the odds or the charts.

### Bugs

**1. Saving an edit can destroy a different kept fence.**

- Input: keep a fence called Creek. In tab A, press **Edit** on it, and leave the editor open. In tab B, rename Creek to "Old Creek", then copy the Dingo Fence and save that as "Creek". Back in tab A, change the name to "Brook" and save.
- Right answer: the list has Old Creek, Creek (100 posts) and Brook. README.md says "If another tab has deleted or renamed the fence that you're editing, yours is saved as a new one."
- What it did: the list has only Old Creek and Brook, after a reload too. The 100-post Creek, which tab A never opened, is gone for good, with no question or message. The same happens if tab B deletes Creek and builds a new one of that name. The steps can be any time apart.

**2. Rubbing out a mistyped length wipes most of the layout.**

- Input: **Copy** the Dingo Fence, which has 100 posts, 55 of them ditches. Select what's in **Posts**, and type 200. The editor says that a fence has 20 to 100 posts, and all 55 are still there. Press Backspace three times, and type 100.
- Right answer: the same 100 posts and 55 ditches. The only lengths that were asked for are 200, which was refused, and 100, which it had already. Typing a refused length loses no ditch, so taking it back shouldn't either.
- What it did: the first Backspace leaves "20" in the field, and the 43 ditches past post 20 go. They don't come back at 100, and **Save** keeps the emptied fence. There's no undo, and **Cancel** throws away whatever else was laid out since the last save.

### For the owner to decide

Each of these was seen, and README.md allows it or doesn't say.

- **If two tabs edit the same fence, the later save wins without a word,** however far apart they are. Tab B lengthened Creek to 60 posts and saved. Tab A, whose editor was already open, pressed **Save** with no change, and Creek was back to 20.
- **A damaged list loses every fence, without a word.** With the last five characters of the saved list cut off, neither of two fences was listed, though the first was whole. The next save wrote over the text, and no copy was kept. A damaged race also gives a fresh one without a word, but its text is kept. I could only cause either by hand.
- **If two tabs move in the same instant, one move is dropped without a word.** In eight tries of Hop against Rest, the tabs always ended up agreeing.
- **When the browser can't save, a second tab shows the race from before the last roll,** so a bad roll can be escaped there. The first tab does warn that it couldn't save.
- **A fence can have an invisible name.** A lone zero-width space (U+200B) is accepted.
- **SPEC.md still says that the rival rests only when its chances favor resting.** Joey doesn't, as its ticket asks.

### What was tried

All of it was on the built page, in Chromium.

- 36 whole races against Boomer, Joey and a friend, on the Home Paddock, the Rabbit Fence, Creek, a bare fence, one with every other post wet and the wettest of 100 posts. A separate solver and rule checker agreed with every move of both rivals, every bar, the first page of each table and the points on each scorecard.
- Two tabs: a cancelled **New race** and a reload with Joey's dice showing, closing a tab in Joey's turn, a frozen tab, and Back from another page. Storage that's full, blocked or cut short.
- Enter held in the dialogs and on a die, the game's keys in every dialog, and double clicks and taps on **Cancel** and **Save** at four sizes.
- 14 odd names shared to a second browser, and 14 odd or garbled links.
- Tab and Shift+Tab through **New race** with twelve fences, from 320 by 640 down to 320 by 256. A chart of 61 gambles with the longest names on a phone, and sorting its table.
- The editor's figure after 49 quick presses on 100 posts, and **Surprise me** at 20, 21 and 100. Each took under a second.
