# Notes

## Open questions
- **Can an adoption be undone?** The brief doesn't say, but people fall ill. The head can release someone from an adopted duty, and every adopted offer that relied on it is then open again.
- **Does a lecturer's own offer meet their condition?** Here it does. A condition asks that a duty be covered, and not by whom, so two offers that name each other mean "both or neither".
- **Which changes stop an adoption?** Any change to any offer in the same term. Terms don't depend on each other, so a change in another term doesn't.
- **Does a blocked offer keep its duty?** It does, until its lecturer withdraws it or the head declines it, so it can still be adopted later.

## Rules that always hold
1. Nobody is held to an offer unless every duty that it names is covered, by an offer that was adopted with it or earlier.
2. A duty holds one offer at a time. Nobody's offer is replaced by someone else's.
3. The head adopts exactly what they looked at. If any offer has been made, changed or withdrawn since, even if it was changed back, the adoption is refused.
4. No offer is set aside if it could stand. That includes offers that support each other in a circle.
5. Nobody makes or rewords an offer in someone else's name.
6. An adopted offer can't be changed, and only the head can end it. It stays adopted, under the same number, unless it or something that it relies on is released.
7. Only the head starts terms, lists duties, adopts offers and removes other people's.
8. An offer takes a listed duty, and names only other listed duties. A duty isn't changed or removed while an offer takes it or names it.
9. A closed term doesn't change until it's reopened.
10. Each change to offers adds one line to the history, which says who did what. The history is only ever added to.

Who may see and do what:

| | Visitor | Lecturer | Office | Head |
|-|-|-|-|-|
| See every term, offer, note and blocker, and the history | | yes | yes | yes |
| Make and change their own offers | | yes | | yes |
| Withdraw their own offer before it's adopted | | yes | yes | yes |
| See email addresses, and invite or disable lecturers | | | yes | yes |
| Manage terms and duties; adopt, decline and release; give roles | | | | yes |

## Other rules
- Nobody joins by themselves. The head or the office invites them.
- An offer takes one duty, and names any number of others in the same term.
- An offer is refused once if the head has edited a duty in that term since the lecturer looked.
- Two duties in a term can't have the same title, and two terms can't have the same name, whatever their capitals.
- Nobody can change their name to one that a colleague has.
- The head gives a reason for declining or releasing, and everyone can read it.
- An adoption is refused while an offer that stands is from a disabled account. The head declines that offer first.
- No mail is sent about offers or adoptions. People see them on the board and in the history.
