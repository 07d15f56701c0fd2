# Notes

## Open questions about the spec
None.

## Rules that must always hold
Who may see and do what:
- Visitors, and newcomers who haven't been let in, see nothing of the club's and change nothing.
- A member sees every firing, glaze, pot, score and explanation. They add glazes and pots in their own name, and rate other people's pots.
- A kiln leader is a member too. Only they record, correct or remove a firing, let newcomers in, and are shown other people's email addresses.
- An admin is a kiln leader too. Only they make someone a kiln leader or an admin.
- Only a pot's present potter or a glaze's author, or a kiln leader, can change or remove it. A glaze stays in its author's name.
- Only a kiln leader adds a pot in someone else's name, or changes its potter. It's then that member's in every way.
- A pot has exactly one potter, who was a member when it became theirs: not a newcomer, a disabled account or an open invitation. It keeps them if they stop being one, and can still be corrected in other ways.

Ratings:
- No account rates its own pot, whatever its role.
- A member has at most one rating of a pot, of one to five stars. Only they can change it or take it back, unless the pot is removed, which takes its ratings with it.
- Nobody is shown who gave a rating but the member who gave it, and no refusal depends on who that was.

What a rating or a pot fixes:
- A pot is rated while it has at least one rating. Nobody can then change its potter. Only a kiln leader can remove it, or change its firing, its glazes, their names or a photo that it has, whatever series of steps members take. A respelling that reads the same is no change, and its potter can still give it a photo if it has none. What counts is whether it's rated when the change arrives.
- While any pot wears a glaze, alone or with others, only a kiln leader can change its recipe. An empty recipe can still be filled in, since it's often written up after the firing.

Explanations:
- A pot or a group is poor if it scores under 3.0, and only a poor pot is explained.
- A pot is compared with groups of rated pots: *the firing,* those in its firing that share no glaze with it; *together,* those in other firings that wear exactly its glazes; and *alone,* for each of its glazes, those in other firings that wear only that. For a pot with one glaze, the last two are one group. The pot itself is in no group, and no pot is in two.
- A group counts only if it has at least two rated pots, and no explanation rests on one that doesn't. Two from one firing, or that share a glaze, are enough, and the page says when that's all there is.
- The firing's group has to count, and the firing is blamed just when it's poor. If the together group counts, the glazing is blamed just when it's poor. Otherwise every alone group has to count, and the glazing is blamed just when one of them is poor. That can be both, or neither. Anything less is too soon to say.
- A glaze is named as a cause just when the glazing is blamed, and its alone group counts and is poor. If there's no such glaze, the explanation points to the glazes together.

The club's records:
- Every pot has a firing, and one to three different glazes from the book, whose order means nothing. Neither a firing nor a glaze can be removed while it has pots.
- A firing isn't recorded or corrected with a day that hasn't come, or one before 1950-01-01.
- A glaze can't be given another's name, nor a firing that of another on its day.
- No person, firing, glaze or pot is given a name that reads the same as no name at all.
- A refused change saves nothing.
- A club's saved data always opens, as do the drafts and kept recipes on a device. That includes a blank name, which can stay through other corrections, and a firing before 1950, whose day any correction has to mend.

Forms:
- A pot's form never adds a glaze that nobody picked or named in it.
- A recipe that's offered to someone as theirs is one that their form showed, line for line.

Getting started:
- README.md's example runs as shown, from a fresh copy to the explained pot.
- Whichever way README.md says to start the app, a link that it prints or mails works as it stands, and leads to the address that people use the app at.

## Other rules that a user would notice
Scores and explanations:
- A pot's score is the average of its stars, which are for the whole pot. A group's is the average of its pots' scores, so a much-rated pot counts no more than another. Both are rounded to one decimal, halves up, and are judged as they're shown.
- An explanation is worked out from today's ratings, including a disabled account's, so it can change as more come in. If a pot's glazes or firing are corrected, its ratings move with it.
- Every member sees how many gave a pot each number of stars, however few have rated it.
- Members are asked to rate the pots of the last 90 days. An older pot can still be rated, from its own screen or its firing's.
- A poor pot's screen shows every group's pots, scores the groups that count, and says which decided. When the alone groups decide, the chart's dot is at the lowest of them.
- When it's too soon to say, each short group says how many more rated pots it needs, and links to its unrated pots. If those aren't enough, it says how many of what to fire in another load, or for the firing's group, to add any that were left out. A group that the glazing can already be judged without says that too.
- For a pot of several glazes, the box that says it's too soon also says what to rate, fire or add: first for its firing, and then the two ways to judge its glazes. The way with fewer pots to fire comes first, or else the one with fewer to rate.

Lists and pictures:
- A pot's glazes are listed by name, as in "Rust + White", and its drawing shows each.
- A glaze's count has every pot that wears it, and so does a search or a filter by it. Its average has only those that wear it alone, and its screen lists the two kinds apart. A firing's figures, and every list, have each pot once.
- The overview's grid has a row for each combination of glazes. Pointing at a pot fades all but those that belong in its groups, rated or not.
- A pot takes one photo at a time, and each replaces the last. Members see it on the pot's screen and where they rate it, large enough to judge.

Names and days:
- Capitals, extra spaces, curled quotes and invisible characters don't make a name different. The one that turns text backward does.
- A firing's day has come once it has begun anywhere on Earth, since the server doesn't know the club's time zone.

Forms:
- An unsaved pot, glaze or firing stays on the device, for that account, until it's saved, canceled or discarded. That's so even after signing out.
- If a rating fixes a pot's potter, firing or glazes, or a glaze's name, under an open form, that goes back to what's saved.
- If someone else saves a change after a person has begun typing, their first Save stops to show it, and the next keeps both. If both changed one field, nothing of theirs is saved until they've chosen whose to keep. They're told the saved potter and glazes by name, and the saved firing by name and day.
- In the Glazes field, a glaze's whole name is picked by Enter or by leaving the field. If it's already chosen, or the field is empty, the list begins with a row that adds nothing. After part of a name, Enter picks the highlighted row. A row that's clicked, or moved to by the arrows, always wins. A repeat, or any other text that's left in the field, stops the form.
- Only a kiln leader's pot form has a Potter field. It starts as the leader, or as a saved pot's potter, and can't be left empty. It offers the members by name, and the pot's present potter. A name has its email address beside it if another in the list reads the same.

Recipes:
- Enter in a recipe's line does nothing. If a pot wears a glaze whose recipe is empty, its form says that only a kiln leader can change the recipe once it's saved. A kiln leader's form doesn't.
- If a recipe is fixed while it's being edited, by a new pot or by someone's filling it in first, it's kept and offered as a variation, on the glaze's form and its screen. That's the whole recipe as the form showed it at the person's last change, with nothing that was saved later. The notice blames a new pot only if none wore the glaze then. If the device has no record of that change, as after an earlier release, the lines aren't called theirs, and the notice says to check them.
- A kept recipe stays on the device like a draft, even once the glaze's other details are saved, until the variation is added, it's discarded, or either form is canceled. A glaze keeps only the latest.

Size:
- There's no quota on what a member may add, and a photo can be 3 MB. Listing the pots slows with the square of the poor ones: about half a second for 10,000. If they each wear three glazes, it's from one second to about four, depending on the machine. That's fast enough for a club.
