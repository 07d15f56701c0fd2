# Reviews

## 2027-01-08, of f25d5bd
Two bugs, both in the pot form. No wrong score or verdict, leak of the club's records or lost save was found.

### What was tried
- **The built server:** 90 random pots of one to three glazes against a separate model, with each poor pot's explanation or too-soon box read in Chromium. A visitor, a member demoted to newcomer, one photo on two pots, and `kill -9` under eight callers, which lost none of 603 confirmed pots.
- **Real keys and clicks:** six ways of picking a glaze, and filters by names such as `A|B; c:d=e & 5%`.
- **Scenes:** two people editing one pot, a rating or a promotion under an open form, a draft resumed after a new firing or a change of potter, an outage, and late or lost saves and ratings.

### Bugs
**1. A glaze's whole name, followed by Enter, can pick a different glaze.**
- Input: the book has Copper and Bright Copper. In "Add a pot", name the pot, type `Copper` in Glazes, press Enter, and add the pot.
- Right answer: it wears Copper. NOTES.md says "A glaze's whole name, typed in a pot's form, counts as picked", and Tab or a click elsewhere does pick Copper.
- What it did: it saved the pot as Bright Copper. That row was highlighted and its chip was shown, but there was no warning. If that's missed, the pot's ratings count for the wrong recipe, and once it's rated its potter can't correct it.

**2. When two people change a pot's firing, the second is asked to choose an id.**
- Input: Ann and a kiln leader both open the form of Ann's unrated pot. Ann picks the firing Gale. The leader picks Thaw, and saves. Ann saves.
- Right answer: the form names Thaw, as it names the other's choice in the Potter field. She can't decide which to keep without it.
- What it did: it said "This changed to “0664914fe0dc6065b3cf6d9b63c7bf48” while you were editing", with Keep mine and Use theirs. Nothing is lost until she chooses. The same clash over glazes says only "This changed while you were editing", and doesn't name the leader's glazes.

### For the owner to decide
Each of these was seen, and may be what's wanted.
- **A pot in the wrong name can be rated by its real potter, and is then stuck.** A leader enters Bo's pot and forgets the Potter field. It's on Bo's sheet to rate, which leaves potters off, and his five stars are accepted. After any rating the potter can't be corrected. If the rater is then disabled, the rating can't be taken back either, and removing the pot loses its photo and all its ratings. This is NOTES.md's open question.
- **A kiln leader can rate their own pot with one account,** by entering it in a member's name. SPEC.md says that potters can't rate their own pots, so this now rests on trust in the leaders.
- **Remove doesn't notice that a pot has changed hands.** A leader presses Remove on their own unrated pot. While the question is open, another leader gives it to Bo, who adds a photo, and Ann rates it. "Remove it" deletes all of that, though a change to its name would have stopped it.
- **Two members of one name are one choice in the Potter filter,** which lists both people's pots.
- **In a small club, a rating's author can be worked out.** With a potter and two raters, each rater sees both ratings and knows their own, so they know the other's.

### Seen, and not counted
- In a scene, typing a glaze's whole name and then another field shows "This page has changed, and your text may not have been saved", even after the pot is saved. The built page didn't show it after Tab, a click, a change of focus or a switch of tabs.
- Listing 10,000 poor pots of three glazes each, from 500 firings and 30 glazes, took 4.3 seconds on the review's machine. NOTES.md says about one.

## 2027-01-08, a second look, of 84ecb1f
Two more bugs, both seen on the built server in Chromium, and both from unusual input. The code is as the first review found it, so its two bugs still stand. This one looked where that didn't, and didn't check the verdicts again.

### What was tried
- **Glazes and firings:** odd names, amounts and batches such as `2,500` and `12,5`, two people editing one recipe or firing, a leader's correction before and after a recipe is set aside, and dates at UTC−11 and UTC+14.
- **Accounts:** joining with an invited or a taken address, links that were disabled or used after a restart, a reset, a session that ends under a form, Back after signing out, a tab left open under another's sign-in, and 1,200 invitations.
- **Photos:** one taken sideways, one cut short, an empty file, an SVG, one replaced and put back, and an outage during an upload.
- **Screens:** searching and sorting 110 pots, bad addresses, double clicks on Let in and on a recipe's Remove, the Firing field by keys, and a draft continued from another firing's form. In a scene, a slow rating that's then changed or taken back.
- **Starting the server:** ADMIN_EMAIL set to a demoted, a disabled or someone else's account, and a log cut short, which it refuses.

### Bugs
**1. A glaze with an invisible name puts itself on other people's pots.**
- Input: Bo adds a glaze whose whole name is U+200E, a direction mark that can be pasted in. U+3164 does it too. Ann then adds a pot, types `Rus` in Glazes, clicks Rust, and clicks "Add the pot".
- Right answer: the pot wears Rust alone, since that's all that she typed or picked. A name with nothing to read should be refused, as one of just U+200B is.
- What it did: it saved the pot as "Rust + ", with Bo's glaze as well, and gave no warning. Ann can't correct that: she removes the blank chip and clicks Save, and it's saved with both again. Her older pot got it too, when she tabbed past Glazes on the way to its notes. Once rated, the new pot was left out of Rust's average. So one member can spoil the evidence of everyone who uses that field, until the glaze is renamed.

**2. A recipe that's "kept as you typed it" has someone else's lines in it.**
- Input: a pot wears Ann's glaze, whose recipe is empty. Ann and a kiln leader both open its form to write it up. Ann types Frit 80 and Copper 20. The leader types Frit 70 and Tin 30, and saves. Ann clicks "Start a variation from it", names it and adds it.
- Right answer: Frit 80 and Copper 20. The page says "Your recipe has been kept as you typed it", and NOTES.md says that what was typed is offered. She does get that if she's on another screen when the leader saves.
- What it did: it offered and saved Frit 70, Tin 30, Frit 80 and Copper 20. A 1,000 g batch then has 100 g of copper in place of 200, and 150 g of tin that she never typed. The four lines are shown, but nothing says that two are the leader's. The notice also blames a new pot, and there wasn't one.
- Likewise: Ann changes Frit 80, Iron 20 and Tin 5 to have Iron 33, and leaves the form. A leader saves Frit 60 and Iron 25 with no tin, and a pot is added. What's "kept as you typed it" is Frit 60 and Iron 33, which neither of them wrote.

### For the owner to decide
Each of these was seen, and may be what's wanted.
- **Enter can fix a recipe after its first line.** An author who's filling in the empty recipe of a worn glaze types `Frit`, `80` and Enter. That saves the form, and only a kiln leader can add the rest. The form doesn't warn that it can be saved just once, as a rated pot's screen does for its first photo.
- **A member can take anyone's name,** even a kiln leader's, under "Your account". Their glazes then read "added by Kim", and members see no address to tell the two apart.
- **A firing's kiln leader is whoever recorded it,** and its form can't correct that. So a load that one leader logs for another stays in the wrong name, as pots used to.
- **A small test batch can show 0.0 grams of a colorant.** Cobalt at 0.05 parts in about 100 does so in a 100 g batch, since weights are rounded to a tenth of a gram.
