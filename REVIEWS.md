# Reviews

## 2027-01-08, at 896ec57
I read the code, and ran the built server by its API and in Chromium. I found four bugs, and no leak
of a species or a path, and no mistake in the scoring itself.

What I tried, beyond the cases below:
- Strangers, an admin and someone who had left; double clicks; a restart after a kill; and 80 races
  of leaving, sending a path and closing. No accepted path was lost.
- A shared computer with two tabs, a sign-out and Back. Shortcuts during a send and over an enlarged
  figure. Another device's changes while a form or a dialog was open.
- Pasted keys in odd formats, odd beetle numbers, and notes that look like formulas.
- The list of species for a key of 301, against my own count.
- 300 questions, 500 beetles and 40 volunteers, so 20,000 paths of 300 steps. The results took 0.4 s,
  and the spreadsheet 1.1 s.

### Bugs, worst first
**1. Two spellings that differ only by an apostrophe or a hyphen pass as two species, so a right
answer is marked wrong.**
- Input: paste this key, record beetle 1 as "Devil's coach-horse", and start testing. A volunteer
  sends 1b 2a. Close the trial.

      1a. Male ... Devil's coach-horse
      1b. Female ... 2
      2a. Dull ... Devils coach-horse
      2b. Shiny ... Z

- Right: testing can't start. NOTES.md says that a key isn't finished if two spellings "differ only
  by capitals, punctuation, …".
- Seen: no problem is reported, and the key freezes, with both names in the list of species. The
  results say 0% correct, rank question 1 at 100%, and list "Devil's coach-horse taken for Devils
  coach-horse". "Seven-spot lady-bird" with "Seven-spot ladybird" isn't reported either, nor is
  "Adalia 2-punctata" with "Adalia 2punctata".

**2. "Use an example" destroys the key that the author has typed.**
- Input: in a new trial, choose "Paste a key", and type `1a. Elytra hairy ..... A` and
  `1b. Elytra bare B`. "Save key" refuses line 2. Press "Use an example" to see the format.
- Right: she's asked first, as she is on Escape, or her text is kept or quoted. NOTES.md says that
  what she types "is never lost without being shown to her".
- Seen: the example replaces all of her text, with no question or notice. Neither Ctrl+Z nor a reload
  brings it back.

**3. A volunteer can leave a closed trial for good, while being told that they can come back.**
- Input: a volunteer who has no paths presses "Leave this trial" during testing. The author closes
  the trial. Once the page behind the question shows "Closed", they press "Leave".
- Right: NOTES.md says that someone who leaves after closing is "warned that they can't come back".
- Seen: the question still says "You can come back by the invitation link, for as long as it works",
  and they leave with no warning. The link then refuses them, and they can never see the results.

**4. Some figures that a lead cites aren't shown beside it.**
- Input: add figures 1, 2, 3, 11 and 12, cite them as below, start testing, and key out a beetle.
- Right: the key's screen promises that when a lead mentions a figure, "volunteers see it beside that
  lead".
- Seen: "(Figs 1 – 3)" and "(Figs 1 to 3)" show only Fig. 1, "(Fig. 2, 3)" shows only Fig. 2, and
  "(Figs 11–2)" shows none. "(Fig. 2–4)", with those three added, shows only Fig. 2. "(Figs 1–3)"
  works. The author isn't warned, and can't mend it once the key is frozen. The figures are still at
  the foot of the key's own screen.

### For the owner to decide
README.md or NOTES.md names each of these gaps. I tried them, and each could hurt someone.
- **Other variants of a name are separate species.** With "Amara aenea" at one lead and "Amara aenea
  (De Geer)" at another, a right answer is marked wrong, as in bug 1. Only the list at "Start
  testing" can catch that, and nothing can mend it afterward.
- **A typed number isn't adjusted when questions are renumbered.** I typed 4 as where 2b goes,
  another device inserted a question before 3, and Save sent 2b to what had been question 3, with no
  notice. README.md only names another device, but the form for a new question also keeps its typed
  number when she inserts a question on the same page.
- **Two volunteers of one name can't be told apart.** Their rows were identical, and removing the
  wrong one discards that person's paths for good.
- **A picture's metadata reaches volunteers.** One was sent a GIF's comment, "beetle 1 is A".
- **A volunteer who has paths in a closed trial can't get it off their list.** That's the open
  question in NOTES.md.

These aren't written down anywhere:
- "Delete this draft" went through although another device wrote the draft's whole key while the
  question was open. Removing a question or a volunteer is stopped by such a change.
- A pasted lead that has no space after its label, as in `2(1).A small one`, loses the word "A".
- With all 20,000 of those 300-step paths blamed on one question, the query for that question's
  screen is refused for lack of memory (507). No real trial is likely to come near that.

## 2027-01-08, a second review, at 93675f3
I looked where the first review didn't, with the built server, by its API and in Chromium. I found
two more bugs, both in how a lead is read. The code hasn't changed, so the four above still stand.

What I tried, beyond the cases below:
- Accounts: joining from an invitation link, a password reset, inviting an address that's taken, a
  list of 1,100 people, and a second volunteer signing in where the first one's session had ended.
- Typed text after a link, Back, a reload, a slow save and a freeze. The author's questions and
  instructions were always kept or quoted. Sending a path while offline, and nine tabs at once.
- Loans across a table's pages, lending to someone as they leave, and correcting a species.
- Pictures on each side of 5 MB, a two-minute upload, the 500 MB quota, and a closed trial's figures
  after its next draft is deleted and the server killed.
- Six screens at a phone's width, printing to a PDF, the download, and editing the largest key.
- 40 random keys whose branches rejoin, with 1,042 paths, and with stops, withdrawals and late
  corrections. Every question's counts matched my own.

### Bugs, worst first
**1. A measurement after a citation is taken for more figures, so a lead shows the wrong pictures.**
- Input: paste this key, add figures 1 to 4, record a beetle, start testing, and key it out.

      1a. Front tarsi wide ... 2
      1b. Front tarsi narrow ... B
      2a. Body as in Figs 1 and 2, 3–4 mm long ... A
      2b. Body as in Figs 3 and 4, 1–2 mm long ... C

- Right: 2a shows Figs 1 and 2, and 2b shows Figs 3 and 4, since those are the ones that each
  mentions. The other lead's picture invites a wrong turn, which is then blamed on the key.
- Seen: both leads show all four figures. "As in Figs 1 and 2, 3 setae on each side" also shows
  Fig. 3, and "as in Figs 4 and 5, 1.2-3 mm long" shows Figs 1 to 5. The author's screens never show
  which figures go with a lead, so she can't see this before the key freezes.

**2. A pasted key loses a ♂ or ♀ that's in brackets straight after a lead's label.**
- Input: paste `1a(♂). Tarsi wide ... A` and `1b(♀). Tarsi narrow ... B`, and save.
- Right: the signs stay in the wording, or the line is refused. They say which sex the lead is for,
  and NOTES.md says that what the author types "is never lost without being shown to her".
- Seen: the leads are saved as "Tarsi wide" and "Tarsi narrow", with no notice and no problem
  listed. Such a key can be frozen, and volunteers then get it without the signs.

### For the owner to decide
- **A few accounts can add a lot that nobody can delete.** README.md warns of this. In 17 s, three
  accounts saved 20 trials and 20,000 paths, which took about 120 MB of disk, and 140 MB of memory
  even after a restart. The 21st trial was refused, but joining a trial has no limit. I didn't go on
  until the server was full.

These aren't written down anywhere:
- Removing a beetle that's out on loan also removes the record of who has it. The question is just
  "Remove beetle 26?", with no word of the loan.
- A volunteer who has reached a species and typed a note loses it if they press "Back to here" to
  check a question. It isn't quoted, and the box is empty when they return. NOTES.md gives such a
  rule only for going back from a stop.
- On a phone, a beetle's number of nine digits runs over the edge of its label in a volunteer's list.

## 2027-01-09, what has been fixed
All six bugs above are fixed. A volunteer who has paths in a closed trial stays in it, as the owner
has decided, and `2(1).A small one` keeps its "A". The other points for the owner still stand.
