# Beetle Key Blind Trial

A web app that shows a taxonomist where her draft identification key leads people astray.

She pastes or types the key, adds its figures, records the true species of some numbered beetles,
and invites volunteers by a link. They key out each beetle, one question at a time, and send the
path that they took. One who can't answer a question stops there, and says why. When she closes the
trial, the app finds where each attempt first went wrong or got stuck, and ranks the most misleading
questions and the species most often confused. She can then download the paths, and start the key's
next draft. A volunteer can leave a trial, and their paths go with them, so one who has sent any
can't leave once it has closed. NOTES.md has the rules.

    stet run --watch        # serves it at http://127.0.0.1:8081, and prints the mail it would send
    stet test --scripts     # runs the tests, which need Node 22.15 or later, Python 3 and Chromium
    stet prove              # proves the claims
    stet accept             # records the stored types, after they change
    stet release            # writes a release of the server, with the page in it, to out/

It needs no settings. To try it, create an account with the code that's printed, start a trial, and
choose "Paste a key" and then "Use an example". A volunteer needs a second account.

Anyone can join, unless share/joining.stet says otherwise. Staff can invite members and disable
them. Admins give roles, and can demote or disable each other. Neither role opens anyone's trial.

## Limits on writing a key
After a lead, any text that isn't a number is a species, since "Amara sp. 2" and "7-spot ladybird"
are real names. So "go to 3" is one, and so is a misspelling. "Start testing" lists every species,
with its leads and its beetles, and that list is where to catch a slip. Once the key is frozen, it's
too late.

In a pasted key, a lead's own letter is part of its label if it touches the number, as in "2A", "2.A"
or "2(1)A". So a wording that begins with "A" needs a space before it, or a label such as "2(1).".

Volunteers see a figure beside each lead that cites it. One rule reads every lead, in every trial:
- A list begins at "Fig.", "Figs", "Figure" or "Figures", which are all read alike. It has figure
  numbers and ranges, with any "and" or "&". "2a", "2ab" and "9a-c" are figure numbers, and "3mm"
  isn't. A number that the key has no figure for shows nothing.
- A range has a hyphen, a dash or "to", with or without spaces. "11–2" is short for 11–12. A range
  that still runs backward, such as "5–3", gives its first figure alone.
- After a comma, the list goes on only if there's nothing else up to the next comma, semicolon,
  closing bracket or sentence's end. So "Figs 1 and 2, 3–4 mm long" shows Figs 1 and 2.

The rule's limit is that it can't tell what a number means. "Figs 1, 2 show the claw" shows only
Fig. 1, while "Fig. 2 and 3 spots" shows Fig. 3 too. Putting the citation in brackets settles both.
In a draft, the key's screen names under each lead the figures that volunteers will see there, so
check those before testing starts.

An open editor belongs to one question. If that moves or goes, by a change on any device, the editor
closes and quotes what was typed. Text doesn't say which question was which, so after "Edit as text"
an editor stays open in just two cases:
- Its question is unchanged, has the same number, and is worded like no other, before or after.
- All that changed in the key is one lead's wording, or where one lead goes.

So a question that's replaced in that second way, or rewritten in its own editor, counts as the same
question, and an edit of the same lead gets "Keep mine" and "Use theirs". A number that's typed for
where a lead goes isn't adjusted if another device renumbers the later questions before it's saved.

## What's proved
For every change that the server can save (src/rules.stet and src/soundness.stet):
- Only its author changes a trial, its figures, its beetles or its loans.
- A trial goes from draft to testing to closed. Once testing starts, its key and figures never
  change, and once it's closed, nor do its true species or paths. It then gains no volunteer, and
  loses none who has a path.
- People only join a trial by themselves, and nobody else can take them out but its author, before
  closing. That joining takes the current invitation link is only tested.
- Testing starts only if the key has no lead that goes nowhere, and from then on it reaches every
  beetle's species.
- A path is sent by one of the trial's volunteers, in their own name and during testing. It's never
  altered, and its beetle can't be removed.
- A path is only discarded before closing, when its volunteer withdraws it, leaves or is removed.
  Someone who is out of a trial has no paths in it.
- Every saved path starts at question 1 and follows the key, so it can be scored. It ends at a
  species, or else stops with a reason at the question that it has come to.

During testing, a volunteer's first such path for a beetle is accepted, and is saved as it was sent.
The author can always close a trial that's in testing.

For leaving (src/volunteers.stet):
- A volunteer can always leave if the terms that they agreed to still hold: their number of paths,
  which after closing has to be none, and whether the trial has closed. Any other request is refused,
  and changes nothing.
- Nobody leaves a closed trial unless their request says that they were warned it's for good. That
  the page gave the warning is only tested.
- Leaving removes that person's place and paths in that trial, and changes nothing else, not even a
  loan. They then count as a stranger, as under "For the secrets".

For edits of a draft key (src/key_edits.stet):
- Saving a question changes no other question. That it saves what was typed is only tested.
- If a question is inserted or removed during an edit of that number or a later one, saving the edit
  changes no question, so it can't land on the wrong one. That the leads follow the new numbers is
  only tested.

For the start of testing (site/src/species_list.stet and src/stages.stet):
- The list that's made for the author has each of the key's species once, and no other, with its
  number of beetles.
- The key that freezes is the one that she confirmed. If it has changed since, testing doesn't start.

For the results that the server sends (src/results.stet, report.stet and scoring.stet):
- They're given once the trial has closed, to its author and its volunteers and nobody else.
- Each of the trial's saved paths is scored once, against its own beetle's species.
- Each attempt is exactly one of correct, astray and stuck, and the totals count them so.
- An astray or stuck attempt is blamed on exactly one question, which it reached on track, and a
  correct one on none. If it went astray, the lead that was taken there can't reach the true
  species, and the other lead can. If it's stuck, that's where it stopped.
- The counts behind a question's error rate cover exactly the attempts that reached it still on
  track. The questions' wrong turns add up to the astray attempts, and their stuck counts to the
  stuck ones. In a trial with no stops, nothing is stuck.
- The ranking has each question that's blamed, by (wrong turns + stuck) ÷ (attempts that reached it
  on track + 5), highest first. Ties go to more blamed attempts, and then to the lower number.
- Each confused pair of species is listed once, with its mistakes each way, the commonest first. A
  stopped attempt is in none of them.
- Each path that's listed on a results screen is a saved one, with its own stop and that blame.
  Only the author is sent a name with it.

In all of these, a species is its name, letter for letter. Noticing that a draft key spells one
species in two ways is only tested. NOTES.md says which differences are noticed. Others, such as an
added "(De Geer)", make two species.

For the secrets (src/access.stet and secrecy.stet):
- Before closing, the server opens a true species only for the trial's author, and a path only for
  the volunteer who took it. Closing opens both to that trial's author and volunteers, and opens
  nothing in any other trial.
- Before closing, nothing that a volunteer is told about the trial depends on a true species or on
  someone else's path, not even a count or a refusal.
- A stranger to a trial is always told that there's no such trial.

The first of those doesn't stop code from working a secret out unopened, as by comparing it with
guesses. The other two do, but only for the calls in secrecy.stet: the queries that take a trial's
id, sending or withdrawing a path, and leaving. Other calls, and what the author could work out about
a path, are only tested.

Apart from the list of species, the proofs cover only the server. That the page shows what it's sent,
and sends what the person chose or confirmed, is only tested. The proofs take Stet's store and
sign-in on trust, and say nothing of timing, or of a call that panics or that the server turns away
because it's busy, full or short of memory. They cover the rows that this code saves, and rows from a
backup or another release aren't checked at a start.

## What's checked at run time
- Only staff can set someone else's name, and an account starts at most 20 trials a day. Those are
  checked at each change, as the proved rules in src/rules.stet also are.
- Each path is checked against the key again as it's scored.

## What's only tested
- That no other reply gives a secret away. src/blindness.tests plays a scene twice with different
  secrets, and compares the outsiders' replies from every route, but not their timing. That's the
  only check that:
  - no other call, such as an upload or a query about another trial, leaks a species or a path;
  - the author's counts and refusals don't tell her which path was sent, or whether it stopped;
  - after closing, no order or count tells a volunteer whose path is whose;
  - no other call tells a stranger that a trial exists, or someone who has left what became of it;
  - a volunteer isn't told the name of a figure's file.
- The rest of the results: the doubts, which lead was the wrong one, the questions that are named
  beside a confusion, each beetle's counts, the hint about a wrong label, and which paths each
  screen lists. src/model.tests compares those with a plain model. The spreadsheet, and that a path
  has the right name beside it, are tested by examples. So are the error rates and the counts by
  reason, which the page works out from what it's sent.
- The order and the leads in the list of species, and that the page makes it from the trial's key
  and beetles, shows all of it, and asks to freeze only the key that it has shown.
- Which editors stay open after "Edit as text", and that an editor asks to save its own
  question, or else closes and quotes what was typed. src/open_editor.tests draws changes of every
  kind to a key that has an editor open.
- That the page sends the terms that a volunteer was told as they leave, that both people's lists
  and counts then leave them out, and that they can come back.
- Which figures a lead cites, and that volunteers see the ones that the draft named.
  site/src/citations.tests draws citations in every style, with counts and lengths after them.
- That "Use an example" asks before it replaces the author's text.
- That a trial which froze with two spellings carries on.
- Reading a pasted key, the other checks on a draft, renumbering, and the limits on beetles and on a
  picture's size. An account's quota of uploads is left to Stet, and has no test here.
- That the other things which should be allowed are, along with races, lost replies and restarts.
  Each race is tried in only about ten orders.
- The whole page. Its tests compare the counts and rankings with ones worked out by hand, and
  check that a volunteer's answers and stops leave no trace for the next person at the computer.

Nothing stops an author from telling people the answers, or from volunteering by a second account.
Nor does anything stop a volunteer from giving their name away in a note, or a picture's metadata
from giving a species away.

## Finding your way
- share/ has keys, paths and outcomes, which both sides use.
- src/ is the server. Start at state.stet for the data, rules.stet for how it may change, and
  access.stet for who may do what. secrecy.stet and soundness.stet are only for proofs.
- site/ is the page, which starts in site/src/app.stet.

The page uses Stet's look, data tables, dialogs, toasts, tooltips, shortcuts and zoomable. It leaves
these parts out:
- tabs, since each of a trial's sections has an address, and so they're links.
- tree_view, since the map has to show the whole key at once, with labels on its branches. The map
  scrolls, where zoomable would shrink a long key until it couldn't be read.
- combobox, since a plain select of one key's species is short, and works well on a phone.
- uploads, since a figure is sent one at a time, in a form with its number and caption.

## Putting it online
Stet's pages are experimental, and `stet doc KNOWN.pages` lists their known bugs.

On a public server, require invitations, by setting `anyone_may_join` to false in
share/joining.stet. Otherwise anyone can make accounts that each start 20 trials a day. Those can
fill the server, so that nobody can send a path or close a trial, and a trial that has started can't
be deleted.

For a hosting service, run `stet release --verify --target x86_64-linux-gnu` and then `stet deploy docker`, which adds a Dockerfile and out/backup. Ship everything in out/, and give it these settings. `stet doc DEPLOY BACKUPS` has the rest.
- HOST=0.0.0.0 serves other machines, and PORT is 8080 by default. HOSTS lists the names that people call it by, separated by commas, such as notes.example.com or a router's nas.lan or nas.fritz.box. The server refuses any other, apart from an address or a local name such as localhost.
- STET_BEHIND_PROXY=https says that a proxy in front of it handles TLS. With no proxy, as on a local network, set it to `none`. Passwords and cookies then travel unencrypted.
- DATA is the folder that it saves in, which has to be on a disk that lasts. After the first start, set DATA_THERE=1, so that it won't start empty if that disk is missing. Back it up with `out/backup --from FOLDER --to NEW_FOLDER`, and never with cp.
- ADMIN_EMAIL and ADMIN_PASSWORD add an admin. Use an address that's yours, since its mail can reset the password. If no admin can sign in, a new address adds another.
- SMTP is the mail relay's HOST:PORT, and SMTP_LOGIN is user:password@HOST if it needs a login. MAIL_FROM is the sender's address, and SITE_URL is where a mail's links lead.
