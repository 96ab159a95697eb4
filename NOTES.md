# Notes

## Open questions about the spec
- **May the author see paths before closing?** The brief only hides them from volunteers. Here she
  can't either. She sees how many have come in, so she can't coach anyone, or drop a volunteer or
  change a label because of an answer.
- **Which turn is wrong if a species keys out in two places?** Here a turn is wrong once the true
  species can't be reached any more. A question whose leads both still reach it is never blamed.
- **Is the "most misleading" question the one with the highest rate, or the most wrong turns?** Here
  it's the highest rate, and then the most wrong turns. A rate from under five attempts is marked.
- **What do volunteers see after closing?** Here they see all the results, but only the author sees
  whose path is whose.
- **Should anyone be able to join?** Here they can, and an account's only limits are on its uploads
  and its new trials each day. So a few accounts, or one over weeks, can fill the server, and then
  nobody can send a path or close a trial. Nobody can delete a trial that has started, even an
  admin. share/joining.stet can require an invitation.
- **Should a picture's metadata be removed?** Here volunteers get it, and the form says so. It can
  hold a specimen's number and species, or where the picture was taken. Removing it would also take
  out the photographer's credit.
- **Should the author confirm the key's list of species before it freezes?** Here any text after a
  lead that isn't a number is a species. So "Amara aenae" and "Amara aenea (De Geer)" are both wrong
  answers for Amara aenea. And "go to 2" is a species, with no warning if another lead goes to 2.
- **Should the instructions freeze with the key?** Here the author can change them at any time, so
  she could amend a question there partway through, and the results wouldn't show it.
- **May volunteers read the whole key during testing?** Here they can, to print it, although the
  questions' screen hides where each lead goes. They can work back from a name that they expect.
- **May two people have the same name?** Here they may, and the author sees no email addresses. So
  she can't tell them apart in her loans or results, or spot someone who joins under a known name.

## Rules that must always hold
Anyone who has an account can start a trial, and is its *author*. Whoever follows its invitation
link is one of its *volunteers*. A trial is a draft, then in testing, and then closed.

Who may see and do what:
- Only its author changes a trial, its key, its figures, its beetles or its loans.
- A volunteer sees the key, its figures and the beetles' numbers once testing starts.
- Anyone else, even an admin, can't see a trial or tell that it exists. Its invitation link shows
  just its title, instructions, stage and author.
- Before closing, nobody but the author learns a beetle's true species.
- Before closing, nobody sees a path but the volunteer who took it. That includes the next person
  at a shared computer, once the volunteer has signed out.
- After closing, nobody but the author is told whose path is whose, apart from their own.
- Nobody joins or answers in someone else's name, and an author can't volunteer in her own trial.

The trial:
- A trial never goes back a stage, and never skips one.
- Once testing starts, the key and its figures never change.
- Testing only starts with a finished key, which can reach every beetle's true species.
- A path is only taken during testing, for one of the trial's beetles. It starts at question 1,
  follows the key, and ends at a species.
- A volunteer has at most one path for each beetle, and nobody can alter it.
- A beetle that someone has identified isn't removed.
- After closing, the true species and the paths never change, so the results don't either.

The results:
- An attempt has failed if it ends at a species other than the true one.
- Each failed attempt is blamed on exactly one question, where it took its first wrong turn. A
  correct attempt is blamed on none.
- A question's error rate counts only the attempts that reached it still on track.

## Other rules that a user would notice
- A lead can only go to a later question, so a key can't loop. Two leads may go to the same one.
- A key has up to 300 questions, and a trial has up to 500 beetles.
- An account can start up to 20 trials in any 24 hours, counting next drafts but not deleted ones.
- A figure is a picture of up to 5 MB, and one account can keep 2,000 of them, or 500 MB. It's shown
  as it was uploaded, with any metadata that the file has, but not under the file's own name.
- A key that spells one species in two ways isn't finished. That's noticed if they differ only by
  capitals, punctuation, or a "(Fig. 2)" or "(in part)". Invisible characters are dropped from a key
  as it's entered.
- The author can add beetles and correct a true species until closing.
- A loan is only a record of who has a beetle. A volunteer may identify any beetle in the trial.
- Steps that haven't been sent stay in that tab, until it's closed or the volunteer signs out.
- A volunteer can withdraw a path until closing, and then try that beetle again.
- Until closing, the author can remove a volunteer, which discards their paths. They can come back
  by the invitation link unless she replaces it.
- A volunteer can mark an answer as unsure. That's counted beside the error rate, and not in it.
- Two species' confusions are added up in both directions.
- If most of a beetle's attempts, and at least three, name one other species, the results suggest
  checking its label. Those attempts still count.
- Only a draft can be deleted.
- A trial's next draft copies its key and figures, but not its beetles, whose numbers are no longer blind.
