# Reviews

## 2027-01-08, of f25d5bd
Two bugs, both in the pot form. No wrong score or verdict, leak of the club's records or lost save was found.

### What was tried
- **The built server:** 90 random pots of one to three glazes against a separate model, with each poor pot's explanation or too-soon box read in Chromium. A visitor, a member demoted to newcomer, one photo on two pots, and `kill -9` under eight callers, which lost none of 603 confirmed pots.
- **Real keys and clicks:** six ways of picking a glaze, and filters by names such as `A|B; c:d=e & 5%`.
- **Scenes:** two people editing one pot, a rating or a promotion under an open form, a draft resumed after a new firing or a change of potter, an outage, and late or lost saves and ratings.

### Bugs
**1. A glaze's whole name, followed by Enter, can pick a different glaze.**
- Input: the book has Copper and Bright Copper. In "Add a pot", name the pot, type `Copper` in Glazes, press Enter, and add the pot.
- Right answer: it wears Copper. NOTES.md says "A glaze's whole name, typed in a pot's form, counts as picked", and Tab or a click elsewhere does pick Copper.
- What it did: it saved the pot as Bright Copper. That row was highlighted and its chip was shown, but there was no warning. If that's missed, the pot's ratings count for the wrong recipe, and once it's rated its potter can't correct it.

**2. When two people change a pot's firing, the second is asked to choose an id.**
- Input: Ann and a kiln leader both open the form of Ann's unrated pot. Ann picks the firing Gale. The leader picks Thaw, and saves. Ann saves.
- Right answer: the form names Thaw, as it names the other's choice in the Potter field. She can't decide which to keep without it.
- What it did: it said "This changed to “0664914fe0dc6065b3cf6d9b63c7bf48” while you were editing", with Keep mine and Use theirs. Nothing is lost until she chooses. The same clash over glazes says only "This changed while you were editing", and doesn't name the leader's glazes.

### For the owner to decide
Each of these was seen, and may be what's wanted.
- **A pot in the wrong name can be rated by its real potter, and is then stuck.** A leader enters Bo's pot and forgets the Potter field. It's on Bo's sheet to rate, which leaves potters off, and his five stars are accepted. After any rating the potter can't be corrected. If the rater is then disabled, the rating can't be taken back either, and removing the pot loses its photo and all its ratings. This is NOTES.md's open question.
- **A kiln leader can rate their own pot with one account,** by entering it in a member's name. SPEC.md says that potters can't rate their own pots, so this now rests on trust in the leaders.
- **Remove doesn't notice that a pot has changed hands.** A leader presses Remove on their own unrated pot. While the question is open, another leader gives it to Bo, who adds a photo, and Ann rates it. "Remove it" deletes all of that, though a change to its name would have stopped it.
- **Two members of one name are one choice in the Potter filter,** which lists both people's pots.
- **In a small club, a rating's author can be worked out.** With a potter and two raters, each rater sees both ratings and knows their own, so they know the other's.

### Seen, and not counted
- In a scene, typing a glaze's whole name and then another field shows "This page has changed, and your text may not have been saved", even after the pot is saved. The built page didn't show it after Tab, a click, a change of focus or a switch of tabs.
- Listing 10,000 poor pots of three glazes each, from 500 firings and 30 glazes, took 4.3 seconds on the review's machine. NOTES.md says about one.
