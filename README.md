# Beetle Key Blind Trial

This web app shows a taxonomist where her draft identification key leads people astray. A key is a
series of numbered questions. Each has two *leads*, and each lead goes to a later question or names
a species.

The key's *author* enters it, records the true species of some numbered beetles, and lends them to
*volunteers*. They work through the key with each beetle in hand, and send the *path* that they
took. One who can't answer a question stops there, and says why. The trial is blind, so until she
closes it, they don't see the true species, and nobody sees anyone else's path. The app then finds
where each attempt first went wrong or got stuck, and ranks the most misleading questions and the
species that were most often confused.

## Running a trial
In this example you play both Ann, who wrote the key, and Bo, who tests it.

1. Start the server from this folder, and open http://127.0.0.1:8081. It needs no settings, and it
   prints its mail in the terminal instead of sending it.

       stet run --watch

2. Press "Create an account", and join as Ann, with the address ann@example.com and a password such
   as `a-long-password`. Enter the code that's printed under "Your code to join".
3. Press "New trial", call it Ladybirds, and press "Create trial". Under "Key", press "Paste a key",
   paste these four lines, and press "Save key".

       1a. Elytra black, with red marks ... 2
       1b. Elytra red, with black spots ... Seven-spot ladybird
       2a. Each mark shaped like a comma ... Pine ladybird
       2b. Each mark round ... Kidney-spot ladybird

4. Under "Beetles", add beetle 1 as a Seven-spot ladybird, beetle 2 as a Pine ladybird, and beetle 3
   as a Kidney-spot ladybird.
5. Under "Volunteers", press "Copy link". Open that link in a private window, create an account for
   Bo with the address bo@example.com, and press "Join as a volunteer".
6. As Ann, go to "Overview" and press "Start testing". Check the list of species, since the key
   can't be changed after this, and press "Freeze key and start".
7. As Bo, key out the three beetles.
   - For No. 1, choose 1b, and press "Send this path". That's correct.
   - For No. 2, choose 1a and 2b, and press "Send this path". The right lead was 2a.
   - For No. 3, choose 1a, and press "I can't answer this". Pick "Both leads fit", and press "Send
     the path so far".
8. As Ann, press "Close the trial", "Close and reveal" and "See the results".

The results begin with these totals. An attempt is *astray* if it took a wrong turn, and *stuck* if
it stopped while it was still on track.

| Attempts | Correct | Went astray | Stuck | Questions tested |
|-|-|-|-|-|
| 3 | 33% | 1 | 1 | 2 of 2 |

Question 2 is the only misleading one. Two attempts reached it on track, and it failed both, so it
shows "2 of 2", "100%" and "1 wrong turn and 1 stuck", and is marked "Few attempts". The only
confusion is "Pine ladybird taken for Kidney-spot ladybird", which happened once. From "Overview",
Ann can now download every path, or start the key's next draft.

In a real trial, she can also add the key's figures, which are its numbered pictures, and record who
has borrowed each beetle. A volunteer can mark an answer as unsure, withdraw a path, or leave.
NOTES.md has the rules for those.

## What's proved, and what's only tested
A proof covers every input, and a test covers only those that it tries. Apart from the list of
species, the proofs are about the server. That the page shows what it's sent, and sends what the
person chose or confirmed, is only tested.

### The trial is blind
These are proved, in src/access.stet, secrecy.stet and results.stet:
- Before closing, the server opens a true species only for the trial's author, and a path only for
  the volunteer who took it. Closing opens both to that trial's author and volunteers, and opens
  nothing in any other trial.
- Before closing, nothing that a volunteer is told about the trial depends on a true species or on
  someone else's path, not even a count or a refusal.
- A stranger to a trial, or someone who has left it, is always told that there's no such trial.
- The results are given once the trial has closed, to its author and its volunteers and nobody else.
  Only the author is sent a name with a path.

The first of those doesn't stop code from working a secret out unopened, as by comparing it with
guesses. The second and third do, but only for the calls in secrecy.stet. Those are the queries that
take a trial's id, sending or withdrawing a path, and leaving.

The rest is only tested. src/blindness.tests plays each scene twice with different secrets, and
compares the outsiders' replies from every route. That's the only check of these:
- No other call, such as an upload or a query about another trial, leaks a species or a path, or
  tells a stranger that a trial exists, or tells someone who has left what became of it.
- The author's counts and refusals don't tell her which path was sent, or whether it stopped.
- After closing, no order or count tells a volunteer whose path is whose.
- A volunteer isn't told the name of a figure's file.

The page's tests check that a volunteer leaves no trace of a path for the next person at the
computer.

### The key that's tested is the one that the author meant
These are proved, in src/rules.stet, key_edits.stet and stages.stet, and site/src/species_list.stet:
- Only its author changes a trial, its key, its figures, its beetles or its loans.
- Saving a question changes no other question. If a question is inserted or removed during an edit
  of that number or a later one, saving the edit changes no question at all.
- The list that's made for "Start testing" has each of the key's species once, and no other, with
  its number of beetles.
- The key that freezes is the one that she confirmed. If it has changed since, testing doesn't start.
- Testing starts only if the key has no lead that goes nowhere. From then on, the key and its
  figures never change, and the key reaches every beetle's species.

These are only tested:
- A pasted key is read correctly, an editor saves what was typed, and the leads follow the new
  numbers after an insert or a removal.
- Her typing isn't lost, and an editor either saves its own question or closes and quotes its text.
- A draft's other faults are noticed, such as a species that's spelled in two ways.
- The page makes the list of species from the trial's own key and beetles, shows all of it in order
  with its leads, and asks to freeze only the key that it has shown.
- Each lead shows the figures that it cites, and volunteers see the ones that the draft named.

### A volunteer's place and paths are safe
These are proved, in src/rules.stet, soundness.stet, attempts.stet, volunteers.stet and stages.stet:
- People only join a trial by themselves, and nobody else can take them out but its author, before
  closing.
- A path is only sent by one of the trial's volunteers, in their own name and during testing. It
  starts at question 1 and follows the key, either to a species or to the question where it stops
  with a reason. Their first such path for a beetle is accepted, and is saved as it was sent.
- A path is never altered, and its beetle can't be removed. It's only discarded before closing, when
  its volunteer withdraws it, leaves or is removed. Someone who is out of a trial has no paths in it.
- A volunteer can leave just when their request has the right number of paths, and rightly says
  whether the trial has closed, which makes leaving final. After closing, they also have to have no
  paths. Leaving removes their place and paths in that trial, and changes nothing else. A request
  that's refused changes nothing.
- A trial goes from draft to testing to closed, and its author can always close one that's in
  testing. Once it's closed, its true species and paths never change. It gains no volunteer, and
  loses none who has a path.

These are only tested:
- Joining takes the current invitation link, and someone who has left can come back by it.
- The page tells a volunteer what leaving will cost, and sends the terms that it told them.
- Races, lost replies and restarts lose no path that was accepted, and save none twice. Each race is
  tried in only about ten orders.

### The results are right
These are proved of what the server sends, in src/results.stet, report_claims.stet and scoring.stet:
- Each of the trial's saved paths is scored once, against its own beetle's species. It's exactly one
  of correct, astray and stuck, and the totals count it so.
- An astray or stuck attempt is blamed on exactly one question, which it reached on track, and a
  correct one on none. If it went astray, the lead that was taken there can't reach the true
  species, and the other lead can. If it's stuck, that's where it stopped.
- The counts behind a question's error rate cover exactly the attempts that reached it still on
  track. The questions' wrong turns add up to the astray attempts, and their stuck counts to the
  stuck ones.
- The ranking has each question that's blamed, by (wrong turns + stuck) ÷ (attempts that reached it
  on track + 5), highest first. Ties go to more blamed attempts, and then to the lower number.
- Each confused pair of species is listed once, with its mistakes each way, the commonest first. A
  stopped attempt is in none of them.
- Each path that's listed for a results screen is a saved one, with its own stop and that blame.

These are only tested:
- src/model.tests compares the rest of the results with a plain model. That covers the doubts, which
  lead was the wrong one, the questions that are named beside a confusion, each beetle's counts, the
  hint about a wrong label, and which paths each screen lists.
- Examples that were worked out by hand check the spreadsheet, the name beside each path, and the
  percentages and counts by reason, which the page works out. The example above is one of them.

### What the proofs leave out
They take Stet's store and sign-in on trust. They say nothing of timing, which the tests don't
compare either, or of a call that panics or that the server turns away because it's busy, full or
short of memory. They cover the rows that this code saves, and rows from a backup or another release
aren't checked at a start.

Two rules are checked at each change instead of being proved. Only staff can set someone else's
name, and an account starts only so many trials a day. The proved rules in src/rules.stet are
checked then too, and each path is checked against the key again as it's scored.

Where the lists above only say who can't do something, it's only tested that the right people can.
The limits on beetles and on a picture's size are only tested too. An account's quota of uploads is
left to Stet, and has no test here.

## Limits
### Sizes
- A key has up to 300 questions, and a trial has up to 500 beetles.
- An account can start up to 20 trials in any 24 hours, counting next drafts but not deleted ones.
  Only a draft can be deleted.
- A figure is a picture of up to 5 MB, and one account can keep 2,000 of them, or 500 MB.
- If 20,000 paths of 300 steps are all blamed on one question, that question's screen is refused for
  lack of memory.
- On a phone, a beetle's number of nine digits runs over the edge of its label.

### Species
After a lead, any text that isn't a number is a species, since "Amara sp. 2" and "7-spot ladybird"
are real names. So "go to 3" is one, and so is a misspelling. "Start testing" lists every species,
with its leads and its beetles, and that's the last chance to catch a slip.

A species is its name, letter for letter, so a key that spells one in two ways can't start testing.
That's noticed if the two differ only by capitals, a "(Fig. 2)" or "(in part)", or punctuation or
spaces, even where one has none. Other differences, such as an added "(De Geer)", make two species.
So does a break between two digits, and "MS 1-12", "MS 11-2" and "MS 112" are three. A trial that
has already frozen with two spellings counts them as two species.

### Pasted labels
A lead's own letter is part of its label if it touches the number, as in "2A", "2.A" or "2(1)A". So
`2.A small one` is saved as "small one". To keep the "A", put a space before it, or end the label
with a bracket and a full stop, as in `2(1).A small one`.

A label's bracket is dropped only if it holds just the numbers of questions or leads, a dash, or
nothing. Any other, such as "(♂)", "(1.5)" or "(3-4)", stays in the wording. After a space, a
bracket is the label's only if the label's one full stop comes straight after it, as in "2 (1).".

### Figures
Volunteers see a figure beside each lead that cites it, by this rule:
- A list begins at "Fig.", "Figs", "Figure" or "Figures", which are all read alike. It has figure
  numbers and ranges, with any "and" or "&". "2a", "2ab" and "9a-c" are figure numbers, and "3mm"
  isn't. A number that the key has no figure for shows nothing.
- A range has a hyphen, a dash or "to", with or without spaces. "11–2" is short for 11–12. A range
  that still runs backward, such as "5–3", gives its first figure alone.
- After a comma, the list goes on only if there's nothing else up to the next comma, semicolon,
  closing bracket or sentence's end. So "Figs 1 and 2, 3–4 mm long" shows Figs 1 and 2.

The rule can't tell what a number means. "Figs 1, 2 show the claw" shows only Fig. 1, while "Fig. 2
and 3 spots" shows Fig. 3 too. Putting the citation in brackets settles both. In a draft, the key's
screen names under each lead the figures that volunteers will see there, so check those first.

"Start testing" confirms the key, and not its figures. One that's added or removed on another device
while that dialog is open doesn't stop the key from freezing.

### Editing a draft
An open editor belongs to one question. If that moves or goes, by a change on any device, the editor
closes and quotes what was typed. Text doesn't say which question was which, so after "Edit as text"
an editor stays open in just two cases:
- Its question is unchanged, has the same number, and is worded like no other, before or after.
- All that changed in the key is one lead's wording, or where one lead goes.

So a question that's replaced in that second way, or rewritten in its own editor, counts as the same
question, and an edit of the same lead gets "Keep mine" and "Use theirs".

A number that's typed for where a lead goes isn't adjusted if another device renumbers the questions
before it's saved. The form for a new question keeps its typed number even after an insert on the
same page.

### What can be lost without a warning
- "Delete this draft" goes through even if another device has changed the key since she was asked.
- Removing a beetle that's out on loan also removes the record of who has it.
- A volunteer who has reached a species and typed a note loses it by going back to a question.

### People
- Two people may have the same name, and the author sees no email addresses to tell them apart by.
- Nothing stops an author from telling people the answers, or from volunteering by a second account.
- Nothing stops a volunteer from giving their name away in a note.
- A picture is shown with any metadata that its file has, which could give a species away.

## Putting it online
Stet's support for pages is experimental, so try a whole trial on your server before you rely on it.

Anyone can create an account, unless `anyone_may_join` is false in share/joining.stet. Set it to
false on a public server. Otherwise people can fill the server with trials, so that nobody can send
a path or close one. Staff can invite members and disable them. Admins give roles, and can demote or
disable each other. Neither role opens anyone's trial.

Run `stet release --target x86_64-linux-gnu`, which proves, tests and builds the server with the page
in it. Ship everything in out/, and start out/main with these settings in its environment:
- HOST=0.0.0.0 serves other machines, and PORT is 8080 by default.
- HOSTS lists the names that people call it by, separated by commas, such as keys.example.com. The
  server refuses any other, apart from an address or a local name such as localhost.
- STET_BEHIND_PROXY=https says that a proxy in front of it handles TLS. With no proxy, as on a local
  network, set it to `none`. Passwords and cookies then travel unencrypted.
- DATA is the folder that it saves in, which has to be on a disk that lasts. After the first start,
  set DATA_THERE=1, so that it won't start empty if that disk is missing.
- ADMIN_EMAIL and ADMIN_PASSWORD add an admin. Use an address that's yours, since its mail can reset
  the password. If no admin can sign in, a new address adds another.
- SMTP is the mail relay's HOST:PORT, and SMTP_LOGIN is user:password@HOST if it needs a login.
  MAIL_FROM is the sender's address, and SITE_URL is where a mail's links lead. Nobody can join or
  be invited without mail.

The address /healthz answers "ok" while the server is up.

To make a backup, stop the server, copy the whole DATA folder with `cp -a`, and start it again.
Never copy the folder while the server is running. To restore a backup, start the server with DATA
set to a copy of it. Make one before each upgrade, since an older release may refuse newer data.

A fuller Stet toolchain than ours also has `stet deploy docker`, which writes a Dockerfile and
out/backup. `out/backup --from FOLDER --to NEW_FOLDER` copies the data of a server that's running.

## Working on the code
    stet test --scripts     # runs the tests, which need Node 22.15 or later, Python 3 and Chromium
    stet prove              # proves the claims
    stet accept             # records the stored types, after they change

- share/ has what both sides use, such as keys, paths, outcomes and a closed trial's findings.
- src/ is the server. Start at state.stet for the data, rules.stet for how it may change, access.stet
  for who may do what, and report.stet for the results. secrecy.stet, soundness.stet and
  report_claims.stet are only for proofs.
- site/ is the page, which starts in site/src/app.stet.

The page uses Stet's look, data tables, dialogs, toasts, tooltips, shortcuts and zoomable. It leaves
these parts out:
- It has no tabs, since each of a trial's sections has an address, and so they're links.
- It has no tree_view, since the map has to show the whole key at once, with labels on its branches.
  The map scrolls, where zoomable would shrink a long key until it couldn't be read.
- It has no combobox, since a plain select of one key's species is short, and works well on a phone.
- It has no uploads, since a figure is sent one at a time, in a form with its number and caption.
