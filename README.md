# Beetle Key Blind Trial

A web app that shows a taxonomist where her draft identification key leads people astray.

She pastes or types the key, adds its figures, records the true species of some numbered beetles,
and invites volunteers by a link. They key out each beetle, one question at a time, and send the
path that they took. One who can't answer a question stops there, and says why. When she closes the
trial, the app finds where each attempt first went wrong or got stuck, and ranks the most misleading
questions and the species most often confused. She can then download the paths, and start the key's
next draft. A volunteer can leave a trial, and their paths go with them, so one who has sent any
can't leave once it has closed. NOTES.md has the rules.

    stet run --watch        # serves it at http://127.0.0.1:8081, and prints the mail it would send
    stet test --scripts     # runs the tests, which need Node 22.15 or later, Python 3 and Chromium
    stet prove              # proves the claims
    stet accept             # records the stored types, after they change
    stet release            # writes a release of the server, with the page in it, to out/

It needs no settings. To try it, create an account with the code that's printed, start a trial, and
choose "Paste a key" and then "Use an example". A volunteer needs a second account.

Anyone can join, unless share/joining.stet says otherwise. Staff can invite members and disable
them. Admins give roles, and can demote or disable each other. Neither role opens anyone's trial.

## Limits on writing a key
After a lead, any text that isn't a number is a species, since "Amara sp. 2" and "7-spot ladybird"
are real names. So "go to 3" is one, and so is a misspelling. "Start testing" lists every species,
with its leads and its beetles, and that list is where to catch a slip. Once the key is frozen, it's
too late.

An open editor belongs to one question. If that moves or goes, by a change on any device, the editor
closes and quotes what was typed. Text doesn't say which question was which, so after "Edit as text"
an editor stays open in just two cases:
- Its question is unchanged, has the same number, and is worded like no other, before or after.
- All that changed in the key is one lead's wording, or where one lead goes.

So a question that's replaced in that second way, or rewritten in its own editor, counts as the same
question, and an edit of the same lead gets "Keep mine" and "Use theirs". A number that's typed for
where a lead goes isn't adjusted if another device renumbers the later questions before it's saved.

## What's proved
For every change that the server can save (src/rules.stet and src/soundness.stet):
- Only its author changes a trial, its figures, its beetles or its loans.
- A trial goes from draft to testing to closed. Once testing starts, its key and figures never
  change, and once it's closed, nor do its true species or paths. It then gains no volunteer, and
  loses none who has a path.
- Someone's place in a trial is only changed by them, or by its author before closing.
- Testing starts only if the key has no lead that goes nowhere, and from then on it reaches every
  beetle's species.
- A path is sent by one of the trial's volunteers, in their own name and during testing. It's never
  altered, and it never outlasts its beetle or its volunteer's place in the trial. It's only removed
  before closing, if they withdraw it or leave, or the author removes them.
- Every saved path starts at question 1 and follows the key, so it can be scored. It ends at a
  species, or else stops with a reason at the question that it has come to.

During testing, a volunteer's first such path for a beetle is accepted, and is saved as it was sent.
The author can always close a trial that's in testing.

For leaving (src/volunteers.stet):
- It's accepted from just the trial's volunteers, when they have the number of paths that the page
  sent as seen. After closing, that has to be none. A refusal changes nothing.
- It removes that person's place and paths in that trial, and changes nothing else, not even a loan.
  They're then no part of the trial, so the proof about strangers, below, covers them.

For edits of a draft key (src/key_edits.stet):
- Saving a question changes no question but the one whose id was sent. Inserting or removing a
  question gives a new id to every number from there on, and leaves the earlier ones alone.

For the start of testing (site/src/species_list.stet and src/stages.stet):
- The list that's made for the author has each of the key's species once, and no other, with its
  number of beetles.
- The key that freezes is the one that the page sent as seen.

For the results that the server sends (src/results.stet, report.stet and scoring.stet):
- They're given once the trial has closed, to its author and its volunteers and nobody else.
- Each of the trial's saved paths is scored once, against its own beetle's species.
- Each attempt is exactly one of correct, astray and stuck, and the totals count them so.
- An astray or stuck attempt is blamed on exactly one question, which it reached on track, and a
  correct one on none. If it went astray, the lead that was taken there can't reach the true
  species, and the other lead can. If it's stuck, that's where it stopped.
- A question's counts cover exactly the attempts that reached it still on track. The questions'
  wrong turns add up to the astray attempts, and their stuck counts to the stuck ones. In a trial
  with no stops, nothing is stuck.
- The ranking has each question that's blamed, in order of (wrong turns + stuck) ÷ (attempts + 5),
  then of blamed attempts, and then of number.
- Each confused pair of species is listed once, with its mistakes each way, the commonest first. A
  stopped attempt is in none of them.
- Each path that's listed on a results screen is a saved one, with its own stop and that blame.
  Only the author is sent a name with it.

In all of these, a species is its name, letter for letter. Noticing that a draft key spells one
species in two ways is only tested, and NOTES.md says which differences are noticed.

For the secrets (src/access.stet and secrecy.stet):
- Three functions read the saved species and paths for queries. Before closing, they return a
  trial's species only to its author, and a path only to the volunteer who took it. Afterward, they
  return that trial's rows, and no other's, to its own people. Other code can't read those rows, but
  it could find a species by comparing its row with each name in the key. For the calls below, it's
  proved that none does, and for the rest that's only tested.
- Before closing, changing a true species or someone else's path makes no difference to what anyone
  but the author is told about that trial, even in a count or a refusal. Someone who isn't part of a
  trial is always told that there's no such trial. These two cover the calls that are listed in
  secrecy.stet, which are the queries that take a trial's id, sending or withdrawing a path, and
  leaving.

The proofs stop at the server's exports. They take Stet's store and sign-in on trust, and say
nothing of timing, or of a call that panics or that the server turns away because it's busy or full.
They cover the rows that this code saves, and rows from a backup or another release aren't checked
at a start.

## What's checked at run time
- Only staff can set someone else's name, and an account starts at most 20 trials a day. Those are
  checked at each change, as the proved rules in src/rules.stet also are.
- Each path is checked against the key again as it's scored.

## What's only tested
- That no other reply gives a secret away. src/blindness.tests plays a scene twice with different
  secrets, and compares the outsiders' replies from every route, but not their timing. That's the
  only check that:
  - no other call, such as an upload or a query about another trial, leaks a species or a path;
  - the author's counts and refusals don't tell her which path was sent, or whether it stopped;
  - after closing, no order or count tells a volunteer whose path is whose;
  - no other call tells a stranger that a trial exists, or someone who has left what became of it;
  - a volunteer isn't told the name of a figure's file.
- The rest of the results: the doubts, which lead was the wrong one, the questions that are named
  beside a confusion, each beetle's counts, the hint about a wrong label, and which paths each
  screen lists. src/model.tests compares those with a plain model. The spreadsheet, and that a path
  has the right name beside it, are tested by examples. So are the error rates and the counts by
  reason, which the page works out from what it's sent.
- The order and the leads in the list of species, and that the page makes it from the trial's key
  and beetles, shows all of it, and asks to freeze only the key that it has shown.
- Which questions keep their ids after "Edit as text", and that an editor sends its own question's
  id, or else closes and quotes what was typed. src/open_editor.tests draws changes of every kind to
  a key that has an editor open.
- That the page sends the number of paths that a volunteer was told of as they leave, that both
  people's lists and counts then leave them out, and that they can come back.
- Reading a pasted key, the other checks on a draft, renumbering, and the limits on beetles and on a
  picture's size. An account's quota of uploads is left to Stet, and has no test here.
- That the other things which should be allowed are, along with races, lost replies and restarts.
  Each race is tried in only about ten orders.
- The whole page. Its tests compare the counts and rankings with ones worked out by hand, and
  check that a volunteer's answers and stops leave no trace for the next person at the computer.

Nothing stops an author from telling people the answers, or from volunteering by a second account.
Nor does anything stop a volunteer from giving their name away in a note, or a picture's metadata
from giving a species away.

## Finding your way
- share/ has keys, paths and outcomes, which both sides use.
- src/ is the server. Start at state.stet for the data, rules.stet for how it may change, and
  access.stet for who may do what. secrecy.stet and soundness.stet are only for proofs.
- site/ is the page, which starts in site/src/app.stet.

The page uses Stet's look, data tables, dialogs, toasts, tooltips, shortcuts and zoomable. It leaves
these parts out:
- tabs, since each of a trial's sections has an address, and so they're links.
- tree_view, since the map has to show the whole key at once, with labels on its branches. The map
  scrolls, where zoomable would shrink a long key until it couldn't be read.
- combobox, since a plain select of one key's species is short, and works well on a phone.
- uploads, since a figure is sent one at a time, in a form with its number and caption.

## Putting it online
Stet's pages are experimental, and `stet doc KNOWN.pages` lists their known bugs.

On a public server, require invitations, by setting `anyone_may_join` to false in
share/joining.stet. Otherwise anyone can make accounts that each start 20 trials a day. Those can
fill the server, so that nobody can send a path or close a trial, and a trial that has started can't
be deleted.

For a hosting service, run `stet release --verify --target x86_64-linux-gnu` and then `stet deploy docker`, which adds a Dockerfile and out/backup. Ship everything in out/, and give it these settings. `stet doc DEPLOY BACKUPS` has the rest.
- HOST=0.0.0.0 serves other machines, and PORT is 8080 by default. HOSTS lists the names that people call it by, separated by commas, such as notes.example.com or a router's nas.lan or nas.fritz.box. The server refuses any other, apart from an address or a local name such as localhost.
- STET_BEHIND_PROXY=https says that a proxy in front of it handles TLS. With no proxy, as on a local network, set it to `none`. Passwords and cookies then travel unencrypted.
- DATA is the folder that it saves in, which has to be on a disk that lasts. After the first start, set DATA_THERE=1, so that it won't start empty if that disk is missing. Back it up with `out/backup --from FOLDER --to NEW_FOLDER`, and never with cp.
- ADMIN_EMAIL and ADMIN_PASSWORD add an admin. Use an address that's yours, since its mail can reset the password. If no admin can sign in, a new address adds another.
- SMTP is the mail relay's HOST:PORT, and SMTP_LOGIN is user:password@HOST if it needs a login. MAIL_FROM is the sender's address, and SITE_URL is where a mail's links lead.
