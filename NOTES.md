# Notes

## Open questions about the spec
There are none.

## Rules that must always hold
Anyone who has an account can start a trial, and is its *author*. Whoever follows its invitation
link is one of its *volunteers*. A trial is a draft, then in testing, and then closed.

Who may see and do what:
- Only its author changes a trial, its key, its figures, its beetles or its loans.
- A volunteer sees the key, its figures and the beetles' numbers once testing starts.
- Anyone else, even an admin, can't see a trial or tell that it exists. Its invitation link shows
  just its title, instructions, stage and author.
- Before closing, nobody but the author learns a beetle's true species, or how many beetles a
  species has.
- Before closing, nobody sees a path but the volunteer who took it. That includes the author, who
  only sees how many have come in, and the next person at a shared computer, once the volunteer has
  signed out.
- After closing, volunteers see all the results, but nobody but the author is told whose path is
  whose, apart from their own.
- Nobody joins or answers in someone else's name, and an author can't volunteer in her own trial.

The trial:
- A trial never goes back a stage, and never skips one.
- What the author types for one question never changes another, and is never lost without being
  shown to her.
- The key that freezes is the one whose species she was shown.
- Once testing starts, the key and its figures never change.
- Testing only starts with a finished key, which can reach every beetle's true species.
- A path is only taken during testing, for one of the trial's beetles. It starts at question 1,
  follows the key, and ends at a species.
- A volunteer has at most one path for each beetle, and nobody can alter it.
- A beetle that someone has identified isn't removed.
- After closing, the true species and the paths never change, so the results don't either.

The results:
- An attempt has failed if it ends at a species other than the true one.
- Each failed attempt is blamed on exactly one question, where it took its first wrong turn. A
  correct attempt is blamed on none.
- A turn is wrong only once the true species can't be reached. So a question whose leads both still
  reach it is never blamed.
- A question's error rate counts only the attempts that reached it still on track.
- The questions that misled someone are ranked by wrong turns ÷ (attempts that reached it on
  track + 5), highest first and compared exactly. Ties go to more wrong turns, and then to the lower
  number. That holds for every closed trial, however old, and changes no count or blame.

## Other rules that a user would notice
- A lead can only go to a later question, so a key can't loop. Two leads may go to the same one.
- A question's editor closes, and quotes what was typed, once that question moves or goes, or the
  app can't tell. README.md says when it can. Inserting or removing closes that page's other
  editors too.
- A key has up to 300 questions, and a trial has up to 500 beetles.
- Anyone may join, unless share/joining.stet requires an invitation.
- Two people may have the same name, and the author sees no email addresses to tell them apart by.
- An account can start up to 20 trials in any 24 hours, counting next drafts but not deleted ones.
- A figure is a picture of up to 5 MB, and one account can keep 2,000 of them, or 500 MB. It's shown
  as it was uploaded, with any metadata that the file has, but not under the file's own name.
  The form warns about the metadata.
- A key that spells one species in two ways isn't finished. That's noticed if they differ only by
  capitals, punctuation, or a "(Fig. 2)" or "(in part)". Invisible characters are dropped from a key
  as it's entered.
- "Start testing" lists each of the key's species once, with its leads and its number of beetles,
  before the author confirms. The order is alphabetical, ignoring capitals and accents, with "sp. 2"
  before "sp. 10". A species with no beetle is marked, but doesn't stop testing.
- If the key changes while that list is open, the list follows it, and her next press is stopped.
- The instructions stay editable after the key freezes, since return dates change.
- Volunteers may read the whole key during testing.
- The author can add beetles and correct a true species until closing.
- A loan is only a record of who has a beetle. A volunteer may identify any beetle in the trial.
- Steps that haven't been sent stay in that tab, until it's closed or the volunteer signs out.
- A volunteer can withdraw a path until closing, and then try that beetle again.
- Until closing, the author can remove a volunteer, which discards their paths. They can come back
  by the invitation link unless she replaces it.
- A volunteer can mark an answer as unsure. That's counted beside the error rate, and not in it.
- An error rate from under five attempts is marked "Few attempts", wherever it's ranked.
- Two species' confusions are added up in both directions.
- If most of a beetle's attempts, and at least three, name one other species, the results suggest
  checking its label. Those attempts still count.
- Only a draft can be deleted.
- A trial's next draft copies its key and figures, but not its beetles, whose numbers are no longer blind.
