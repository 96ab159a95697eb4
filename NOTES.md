# Notes

## Rules that must always hold
Anyone who has an account can start a trial, and is its *author*. Whoever follows its invitation
link is one of its *volunteers*. A trial is a draft, then in testing, and then closed.

Who may see and do what:
- Only its author changes a trial, its key, its figures, its beetles or its loans.
- A volunteer sees the key, its figures and the beetles' numbers once testing starts.
- Anyone else, even an admin or someone who has left, can't see a trial or tell that it exists. Its
  invitation link shows just its title, instructions, stage and author.
- Before closing, nobody but the author learns a beetle's true species, or how many beetles a
  species has. So a volunteer can't tell whether a path was on track, even one that stopped.
- Before closing, nobody but its volunteer sees a path, or can tell that it stopped. That includes
  the author, who only sees how many have come in, and the next person at a shared computer, once
  the volunteer has signed out.
- After closing, volunteers see all the results, but nobody but the author is told whose path is
  whose, apart from their own.
- Nobody joins or answers in someone else's name, and an author can't volunteer in her own trial.
- Leaving takes out only the person who asked and their paths, and only from that trial. Nobody
  leaves a closed trial without being warned that they can't come back.

The trial:
- A trial never goes back a stage, and never skips one.
- What the author types for one question never changes another.
- What she types or pastes for a key is never lost unless she's shown it, is asked first, or presses
  "Cancel". A pasted lead's label, such as the "2.A" of `2.A small one`, isn't part of its wording,
  and isn't kept.
- Testing only starts with a finished key, which can reach every beetle's true species, and whose
  species she was shown. From then on, the key and its figures never change.
- Beside each lead, volunteers see exactly the figures that the draft named there as it froze.
- A path is only taken during testing, for one of the trial's beetles. It starts at question 1 and
  follows the key. A *whole* path ends at a species. A *stopped* one ends, with exactly one reason,
  at the question that its last step leads to, or at question 1 if it has no steps.
- A volunteer has at most one path for each beetle, whole or stopped, and nobody can alter it.
- A beetle that has a path isn't removed.
- After closing, the true species and the paths never change, so the results don't either.

The results:
- Every attempt is exactly one of correct, astray and stuck. It's *correct* if it ends at the true
  species, *astray* if it took a wrong turn, whether or not it later stopped, and *stuck* if it
  stopped without one. One that stopped names no species, so it's in no confusion.
- Each astray or stuck attempt is blamed on exactly one question, which it reached on track. That's
  where it took its first wrong turn, or where it got stuck, whatever the reason. A correct attempt
  is blamed on none.
- A turn is wrong only once the true species can't be reached. So a question whose leads both still
  reach it has no wrong turns, though an attempt can be stuck there.
- A question's error rate is (wrong turns + stuck) ÷ attempts that reached it still on track. So the
  question where an astray attempt stopped counts nothing.
- The questions that are blamed for any attempt are ranked by (wrong turns + stuck) ÷ (attempts that
  reached it on track + 5), highest first and compared exactly. Ties go to more blamed attempts, and
  then to the lower number.

## Other rules that a user would notice
Writing a key:
- A lead that goes back to its own question or an earlier one is refused, so a key can't loop. Two
  leads may go to the same question.
- Invisible characters are dropped from a key as it's entered.
- Inserting or removing a question closes all the other editors on that page.
- In the key's text, Escape asks before it discards a change. "Use an example" asks before it
  replaces her text, unless the box is blank or has just the example.
- The form for a figure warns about the picture's metadata.
- The list at "Start testing" is alphabetical, ignoring capitals and accents, with "sp. 2" before
  "sp. 10". A species with no beetle is marked, but doesn't stop testing. If the key changes while
  the list is open, the list follows it, and her next press is stopped.

During testing:
- The instructions stay editable after the key freezes, since return dates change.
- The author can add beetles and correct a true species until closing.
- A loan is only a record of who has a beetle. A volunteer may identify any beetle in the trial, and
  may read the whole key.
- Steps that haven't been sent stay in that tab, until it's closed or the volunteer signs out.
- Every question offers "I can't answer this", whose shortcut is C. The reasons are "The part is
  missing or hidden", "I don't understand the wording", "Neither lead fits" and "Both leads fit".
  Going back to the question keeps the steps, but not the reason or the note. A reload goes back to
  it too, and quotes the note. Once it's sent, a stopped path is counted like any other, so its
  beetle counts as "identified".
- A volunteer can withdraw a path until closing, and then try that beetle again.

Leaving:
- A volunteer leaves from the foot of the trial's overview, and the author can't leave her own.
  They're asked first, and told how many paths, whole or stopped, will go with their notes. If that
  number has changed since, or the trial has closed, they stay, and are told why. Nothing else that
  changes meanwhile stops them, not even the start of testing. After closing, one who leaves no
  longer sees the results, and one who has paths can neither leave the trial nor hide it.
- Someone who has left, or whom the author has removed, can come back by the current invitation link
  until closing, with no paths. A beetle stays lent in their name until she changes that.

After closing:
- An answer that's marked as unsure is counted beside the error rate, and not in it. A stop isn't an
  answer, so it's never counted as unsure.
- "Correct" is a share of all attempts, including those that stopped.
- A stopped path is listed with where and why it stopped, and as stuck or astray. A question counts
  its stuck attempts by reason, and each beetle has a count of its own. In the spreadsheet, a stopped
  path has no "Named as", and a stuck one has no "First wrong turn". The last two columns, "Stopped
  at" and "Reason", are empty for a whole path.
- An error rate from under five attempts is marked "Few attempts", wherever it's ranked.
- Two species' confusions are added up in both directions.
- If most of a beetle's whole paths, and at least three, name one other species, the results suggest
  checking its label. Those attempts still count.
- A trial's next draft copies its key, figures and instructions, but not its beetles, whose numbers
  are no longer blind. Its title gains " (revised)" if that fits in 120 characters.
