# Notes

## Rules that must always hold
Anyone who has an account can start a trial, and is its *author*. Whoever follows its invitation
link is one of its *volunteers*. A trial is a draft, then in testing, and then closed.

Who may see and do what:
- Only its author changes a trial, its key, its figures, its beetles or its loans.
- A volunteer sees the key, its figures and the beetles' numbers once testing starts.
- Anyone else, even an admin, can't see a trial or tell that it exists. Its invitation link shows
  just its title, instructions, stage and author.
- Before closing, nobody but the author learns a beetle's true species, or how many beetles a
  species has.
- Before closing, nobody sees a path but the volunteer who took it. That includes the author, who
  only sees how many have come in, and the next person at a shared computer, once the volunteer has
  signed out.
- A stopped path is as secret as any other. Before closing, nobody else can tell that it stopped,
  and its volunteer can't tell whether it was on track.
- After closing, volunteers see all the results, but nobody but the author is told whose path is
  whose, apart from their own.
- Nobody joins or answers in someone else's name, and an author can't volunteer in her own trial.
- Leaving takes out only the person who asked, and only from that trial. Everyone else's place and
  paths stay as they were.
- Nobody leaves a closed trial without being warned that they can't come back.
- Someone who has left is told no more about the trial than a stranger is.

The trial:
- A trial never goes back a stage, and never skips one.
- What the author types for one question never changes another.
- What she types or pastes for a key is never lost unless she's shown it, is asked first, or presses
  "Cancel". A pasted lead's label, such as the "2.A" of `2.A small one`, isn't part of its wording,
  and isn't kept.
- The key that freezes is the one whose species she was shown.
- Once testing starts, the key and its figures never change.
- Beside each lead, volunteers see exactly the figures that the draft named there as it froze.
- Testing only starts with a finished key, which can reach every beetle's true species.
- A path is only taken during testing, for one of the trial's beetles. It starts at question 1 and
  follows the key. A *whole* path ends at a species. A *stopped* one ends, with exactly one reason,
  at the question that its last step leads to, or at question 1 if it has no steps.
- A volunteer has at most one path for each beetle, whole or stopped, and nobody can alter it.
- A beetle that has a path isn't removed.
- After closing, the true species and the paths never change, so the results don't either.

The results:
- Every attempt is exactly one of correct, astray and stuck. It's *correct* if it ends at the true
  species, *astray* if it took a wrong turn, whether or not it later stopped, and *stuck* if it
  stopped without one.
- Each astray or stuck attempt is blamed on exactly one question, which it reached on track. That's
  where it took its first wrong turn, or where it got stuck, whatever the reason. A correct attempt
  is blamed on none.
- A turn is wrong only once the true species can't be reached. So a question whose leads both still
  reach it has no wrong turns, though an attempt can be stuck there.
- A question's error rate is (wrong turns + stuck) ÷ attempts that reached it still on track. So the
  question where an astray attempt stopped counts nothing.
- The questions that are blamed for any attempt are ranked by (wrong turns + stuck) ÷ (attempts that
  reached it on track + 5), highest first and compared exactly. Ties go to more blamed attempts, and
  then to the lower number. That holds for every closed trial, however old.
- A stopped attempt names no species, so it's in no confusion.
- A trial with no stops, however old, has the counts, blame and order that its wrong turns give it.

## Other rules that a user would notice
- A lead can only go to a later question, so a key can't loop. Two leads may go to the same one.
- A question's editor closes, and quotes what was typed, once that question moves or goes, or the
  app can't tell. README.md says when it can. Inserting or removing closes that page's other
  editors too.
- "Use an example" asks before it replaces her text, unless the box is blank or has just the example.
- A key has up to 300 questions, and a trial has up to 500 beetles.
- Anyone may join, unless share/joining.stet requires an invitation.
- Two people may have the same name, and the author sees no email addresses to tell them apart by.
- An account can start up to 20 trials in any 24 hours, counting next drafts but not deleted ones.
- A figure is a picture of up to 5 MB, and one account can keep 2,000 of them, or 500 MB. It's shown
  as it was uploaded, with any metadata that the file has, but not under the file's own name.
  The form warns about the metadata.
- A key that spells one species in two ways isn't finished. That's noticed if they differ only by
  capitals, a "(Fig. 2)" or "(in part)", or punctuation or spaces, even where one has none. A break
  between two digits counts, so "MS 1-12", "MS 11-2" and "MS 112" are three species. A trial that
  has already frozen with two spellings carries on with them as two species.
- Invisible characters are dropped from a key as it's entered.
- A pasted label's bracket is dropped only if it holds just the numbers of questions or leads, a
  dash, or nothing. Any other, such as "(♂)", "(1.5)" or "(3-4)", stays in the wording. After a space,
  a bracket is the label's only if the label's one full stop comes straight after it, as in "2 (1).".
- A wording may begin with "A" straight after a label's bracket and full stop, as in "2(1).A small".
- "Start testing" lists each of the key's species once, with its leads and its number of beetles,
  before the author confirms. The order is alphabetical, ignoring capitals and accents, with "sp. 2"
  before "sp. 10". A species with no beetle is marked, but doesn't stop testing.
- If the key changes while that list is open, the list follows it, and her next press is stopped.
- The instructions stay editable after the key freezes, since return dates change.
- Volunteers may read the whole key during testing.
- The author can add beetles and correct a true species until closing.
- A loan is only a record of who has a beetle. A volunteer may identify any beetle in the trial.
- Steps that haven't been sent stay in that tab, until it's closed or the volunteer signs out.
- Every question offers "I can't answer this", whose shortcut is C. The reasons are "The part is
  missing or hidden", "I don't understand the wording", "Neither lead fits" and "Both leads fit".
- Going back to the question keeps the steps, but not the reason or the note. A reload goes back to
  the question too, and quotes the note.
- During testing, a stopped path is counted like any other, so its beetle counts as "identified".
- A volunteer can withdraw a path until closing, and then try that beetle again.
- Until closing, the author can remove a volunteer, which discards their paths. They can come back
  by the invitation link unless she replaces it.
- A volunteer can leave a trial from the foot of its overview, which discards their paths and notes.
  They're asked first, and told how many paths, whole or stopped. The author can't leave her own.
- If their number of paths has changed since they were asked, or the trial has closed, they stay, and
  are told why. Nothing else that changes meanwhile stops them, not even the start of testing.
- After closing, only a volunteer who has no paths can leave, and they then no longer see the
  results. One who has paths can neither leave the trial nor hide it.
- Someone who has left can come back by the current invitation link until closing, with no paths.
- A beetle stays lent in the name of someone who has left or been removed, until the author changes
  that.
- A volunteer can mark an answer as unsure. That's counted beside the error rate, and not in it.
  A stop isn't an answer, so it's never counted as unsure.
- "Correct" is a share of all attempts, including those that stopped.
- After closing, a stopped path is listed with where and why it stopped, and as stuck or astray. A
  question counts its stuck attempts by reason, and each beetle has a count of its own.
- The spreadsheet ends with "Stopped at" and "Reason", which are empty for a whole path. A stopped
  path has no "Named as", and a stuck one has no "First wrong turn".
- An error rate from under five attempts is marked "Few attempts", wherever it's ranked.
- Two species' confusions are added up in both directions.
- If most of a beetle's whole paths, and at least three, name one other species, the results suggest
  checking its label. Those attempts still count.
- Only a draft can be deleted.
- A trial's next draft copies its key and figures, but not its beetles, whose numbers are no longer blind.
