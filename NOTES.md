# Notes

## Open questions about the spec
None.

## Rules that must always hold
Who may see and do what:
- Visitors, and newcomers who haven't been let in, see nothing of the club's and change nothing.
- A member sees every firing, glaze, pot, score and explanation. They add glazes and pots in their own name, and rate other people's pots.
- Only a kiln leader records, corrects or removes a firing, and lets newcomers in. A kiln leader is a member too.
- Only an admin makes someone a kiln leader or an admin. An admin is a kiln leader too.
- Only a pot's potter or a glaze's author, or a kiln leader, can change or remove it. A glaze stays in its author's name.
- Only a kiln leader adds a pot in someone else's name, or changes its potter. It's then that member's in every way, and an earlier potter has no more say than anyone else.
- A pot has exactly one potter, who was a member when it became theirs: not a newcomer, a disabled account or an invitation that hasn't been accepted. It keeps them if they stop being one, and can still be corrected in other ways.
- Only kiln leaders are shown other people's email addresses.

Ratings:
- No account rates its own pot, whatever its role.
- A member has at most one rating of a pot. Only they can change it or take it back, unless the pot itself is removed.
- Nobody is shown who gave a rating but the member who gave it.
- While a pot is rated, nobody changes its potter. The refusal is the same whoever rated it.

Explanations:
- Only a poorly rated pot is explained. Ratings are one to five stars, and a pot or a group is poor if it scores under 3.0. One rating makes a pot rated.
- A pot is compared with groups of rated pots: *the firing,* those in its firing that share no glaze with it; *together,* those in other firings that wear exactly its glazes; and *alone,* for each of its glazes, those in other firings that wear only that. For a pot with one glaze, the last two are one group.
- The pot being explained is in no group, and no pot is in two of its groups.
- A group counts only if it has at least two rated pots, and no explanation rests on one that doesn't. Two from one firing, or that share a glaze, are enough, and the page says when that's all there is.
- The firing's group has to count, and the firing is blamed just when it's poor. If the together group counts, the glazing is blamed just when it's poor. Otherwise every alone group has to count, and the glazing is blamed just when one of them is poor. That can be both, or neither. Anything less is too soon to say.
- A glaze is named as a cause just when the glazing is blamed, and at least two pots that wore it alone, in other firings, scored poorly as a group. If there's no such glaze, the explanation points to the glazes together.
- While every pot wears one glaze, every score and explanation is what it was before a pot could wear several.

Keeping the evidence honest:
- Every pot has a firing, and one to three different glazes from the book, whose order means nothing. Neither a firing nor a glaze can be removed while it has pots.
- Each rule about a glaze that a pot wears holds whether it's worn alone or with others.
- Once a pot has been rated, only a kiln leader can remove it. Its ratings go with it.
- Once a pot wears a glaze, only a kiln leader can correct its recipe. A recipe that was left empty can still be filled in, since it's often written up after the firing.
- While a pot is rated, only a kiln leader can change its firing, or add, drop or swap a glaze. So while it stays rated, its written recipes only change by a kiln leader's hand.
- While a pot is rated, only a kiln leader can replace or remove its photo. Its potter can still give it one if it has none. What counts is whether it's rated when the photo arrives.
- While a rated pot wears a glaze, only a kiln leader can rename it. A respelling that reads the same is no change.
- So while a pot stays rated, its firing, its glazes, their names and any photo that it has change only by a kiln leader's hand, whatever series of steps members take.
- A firing isn't recorded before its day has come, or with a day before 1950-01-01. An earlier one that's already saved still opens with its pots, and any correction of it has to mend its day.
- A glaze can't be given another's name, nor a firing that of another on its day.
- No person, firing, glaze or pot is given a name of only spaces and the invisible characters that don't make a name different. One that's already saved still opens, and can be kept through other corrections.
- A pot's form never adds a glaze that nobody picked or named in it.
- A recipe that's offered to someone as theirs is one that their form showed, line for line.
- A refused change saves nothing, and a club's saved data still opens, with each pot in the name that it had.

## Other rules that a user would notice
- A pot's score is the average of its stars. A group's is the average of its pots' scores, so a much-rated pot counts no more than another. Both are rounded to one decimal, halves up, and are judged as they're shown.
- An explanation is worked out from today's ratings, so it can change as more come in. If a pot's glazes or firing are corrected, its ratings move with it.
- Members rate the whole pot. Its glazes are listed by name, as in "Rust + White", and its drawing shows each.
- A pot's screen shows every group's pots, scores the groups that count, and says which decided.
- When it's too soon to say, each short group says how many more rated pots it needs, and links to its unrated pots. If those aren't enough for a together or an alone group, it says what to fire in another load, and how many. A group that the glazing can already be judged without says that too.
- For a pot of several glazes, the box that says it's too soon also says what to rate, fire or add: first for its firing, and then the two ways to judge its glazes. The way with fewer pots to fire comes first, or else the one with fewer to rate.
- When the alone groups decide, the chart's dot is at the lowest of them.
- A glaze's count has every pot that wears it, and so does a search or a filter by it. Its average has only those that wear it alone, and its screen lists the two kinds apart. A firing's figures, and every list, have each pot once.
- The overview's grid has a row for each combination of glazes. Pointing at a pot fades all but those that belong in its groups, rated or not.
- A recipe is its author's to change again once no pot wears it. A pot whose ratings have all been taken back counts as never rated, so its locks lift.
- A disabled account's ratings keep counting.
- Every member sees how many gave a pot each number of stars, however few have rated it.
- A firing's day has come once it has begun anywhere on Earth, since the server doesn't know the club's time zone.
- Capitals, extra spaces, curled quotes and invisible characters don't make a name different. The one that turns text backward does.
- An unsaved pot, glaze or firing stays on the device, for that account, until it's saved, canceled or discarded. That's so even after signing out.
- Enter in a recipe's line does nothing. If a pot wears a glaze whose recipe is empty, its form says that only a kiln leader can change the recipe once it's saved. A kiln leader's form doesn't.
- If a recipe is fixed while it's being edited, by a new pot or by someone's filling it in first, it's offered as a variation, on the glaze's form and its screen. That's the whole recipe as the form showed it at the person's last change, with nothing that was saved later. The notice blames a new pot only if none wore the glaze then. One that was typed under an earlier release isn't called theirs, and the notice says to check it.
- An offered recipe stays on the device like a draft, even once the glaze's other details are saved, until the variation is added, it's discarded, or either form is canceled. A glaze keeps only the latest.
- A glaze's whole name, typed in a pot's form, is picked by Enter or by leaving the field. If it's already chosen, or the field is empty, the list begins with a row that adds nothing. After part of a name, Enter picks the highlighted row. A row that's clicked, or moved to by the arrows, always wins.
- Any other text that's left in the Glazes field stops the form, as a repeat does.
- Only a kiln leader's pot form has a Potter field. It starts as the leader, or as a saved pot's potter, and can't be left empty. It offers the members by name, and the pot's present potter. A name has its email address beside it if another in the list reads the same.
- If a rating fixes a pot's potter, firing or glazes, or a glaze's name, under an open form, that goes back to what's saved.
- If someone else changes a pot's potter after a kiln leader has begun typing in its form, the first Save stops to show that, as for any other field. The next keeps both changes.
- If two people change a pot's firing or its glazes, the second is told which are now saved, by name and for a firing by day. Nothing of theirs is saved until they've chosen whose to keep.
- A pot takes one photo at a time, and each replaces the last. Members see it on the pot's screen and where they rate it, large enough to judge.
- There's no quota on what a member may add, and a photo can be 3 MB. Listing the pots slows with the square of the poor ones: about half a second for 10,000, or one second if they each wear three glazes. That's fast enough for a club.
- Members are asked to rate the pots of the last 90 days. An older pot can still be rated, from its own screen or its firing's.
