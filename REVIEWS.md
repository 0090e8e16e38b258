# Reviews

## 2027-01-08, at f8b0eb3

One bug, in the keyboard's focus. None was found in the rules, the pearls or the save.

### The bug: the end of the show takes the focus, so a key meant for the album turns the tide

**Input.** In the first summer, with motion on, bring home the Indigo Bubble and the Rose Turban, and let the tide turn after each. On visit 3, bring home the Rose Wentletrap, and don't skip the show. While it plays, Tab to the Indigo Bubble's "Ask the tide for it" (22 presses). Wait for the show to end, about 11 seconds after it began, and press Enter or Space.

**The right answer.** The card says "Asked for", it's still visit 3, and visit 4's fourth find will be the Indigo Bubble. README.md says that you can ask "once the find is home" and that the album's buttons work by keyboard, and the player never left that button. That is what happens if the show is skipped before going to the button.

**What it did.** When the show ended, the focus jumped to "Let the tide turn", and the key pressed that. Visit 4 began with no request, and its fourth find was the Sky Moon Snail. The chance to keep the Indigo Bubble on the ledge was gone too, and a tide can't be undone.

The same jump moves the page under someone who has no keyboard. At 390 pixels wide, after a click on that button during the show, the page scrolled about 1,860 pixels away from the card when the show ended.

### For the owner to decide

- **Should the tide bring a shell that's asked for, if nobody wants it yet?** This is README.md's open question, and it can cost an heirloom a tenant. In the first summer, bring home the Indigo Bubble, Rose Turban, Rose Wentletrap, Amber Moon Snail and Jade Miter, and ask for the Indigo Bubble. The tide refuses it, "since nobody wanted it this morning", though one snack would have moved Clem in. Of 97 such refusals in random play, snacks would have got a crab into the shell in 12.
- **Should "Let the tide turn" have the focus before the player has chosen what to keep?** Enter for "Skip", pressed a tenth of a second after the show ends, turns the tide and loses the leftovers. So does pressing Enter twice on "Bring it home" with reduced motion. A double click doesn't.
- **Should a leftover's card say "Out with the tide" while it can still be kept?** The Indigo Bubble's does on visit 3 above, once the find is home. A player who follows it in the album may think that it's gone.

### What was tried

All of it was in Chromium, on the page that `stet run` serves.

- 36 random summers, with snacks, spares, requests and reloads, against a separately written model. The forecasts, hearts, reasons for staying, hints, pearls, growth, refusals, tenants and ranks all agreed. Neither bringing a find home nor turning the tide took over half a second.
- Double clicks on "Bring it home", "Skip" and "Let the tide turn", in eleven windows from 360 to 1920 pixels wide.
- Dialogs that are open when the show ends, two tabs, and starting over from either tab.
- The three older saves, and saves that were cut short, empty or edited. An unreadable save and a full browser each get a warning. Edited pearls are accepted, as README.md says.

Sound, a real screen reader and other browsers weren't tried.

### What's called proved

Slips were planted in a scratch copy. The claims refused four ways of going around the question on starting over, a wrong rank and a wrong list of tenants. They all still held with each of these, so README.md now says that these jobs are only tested:

- `Summer.refusal` gave "it's on the ledge" as the reason for every refusal.
- `Summer.play` ignored a request, refused every "Keep", gave every snack to Pip, or fed Pip whenever a shell was asked for.
- `heirlooms.album` left out a shell that had been lived in.

## 2027-01-08, at 0f242f9

No new bug. The code hasn't changed since the review above, so its bug is still open. This one looked at touch screens, sound, the logbook and the built site.

### For the owner to decide

- **On a phone, should "Let the tide turn" land where "Skip" just was?** This is the question about a late Enter above, but it needs no keyboard. In a touch window of 390 by 664, play the first summer. Bring home the Indigo Bubble and keep the Amber Bubble, then the Rose Turban and keep the Sky Moon Snail, and then bring home the Rose Wentletrap. Tap where "Skip" was, 0.15 seconds after the show ends. Visit 4 begins, and the Indigo Bubble can no longer be kept or asked for on visit 3. One button took the other's place in 34 of 44 visits at that size, and in 5 of 44 at 390 by 844. With reduced motion, it can take the place of "Bring it home" too. A double tap is safe, but a second tap 0.6 seconds after the first turns the tide.
- **Should a touch screen be able to show why a crab gives a shell its hearts?** Only the tooltip on a home adds them up, and neither a tap nor a long press showed it. At 390 pixels wide the row also leaves out the species, so Duchess's first home is just "♥4 tight, 36 mm".
- **Should visit 12's result say "The tide takes" the leftover?** The album, on the same page, says that "no tide is to come after the last visit".
- **Does the page have to fit 320 pixels?** There the words on a crab's home run under the arrow and the Feed button. Nothing overflowed at 360 or 390.

### What was tried

All of it was in Chromium, and touch was emulated.

- On the site that `stet build` makes: the finds and pearls of the ticket's cases, with the browser closed and opened again in place of case 3's reload. Then about 2,100 random clicks shared between two tabs, with shows, reloads and starting over. The tabs always agreed, and nothing raised an error.
- Eleven whole summers, including four that fed every snack to one crab, which took Duchess to 93 mm. In 44 of their visits, the middle of each crab and of its name was free to be clicked. Three followed the hints, and each had twelve perfect visits.
- What a second press would hit after Keep, Let go, Feed, Undo, Hint, a find, a spare and an album's button, in 345 tries in four windows. It was never a different control.
- A browser that blocks storage, and one that's full from the start or fills up during a summer. Each gives a warning, the game goes on, starting over still asks first, and "Keep this one" loses nothing.
- Going Back to the page after another tab has played, sorting the logbook, and the focus after each dialog and after the last snack or hint.
- Sound, by the notes that the page starts: one for each move, rising, in three shows.
- A phone on its side, short windows, dark mode and high contrast.
- A processor slowed six times, with four finds and two spares. Bringing the find home took 1.3 seconds, and turning the tide 0.7.

A real phone, a real screen reader and other browsers weren't tried. What README.md calls proved wasn't checked again.
