# Notes

## Rules that always hold
1. Nobody is held to an offer unless every duty that it names is covered, by an offer that was adopted with it or earlier.
2. A duty holds one offer at a time, and nobody makes, rewords or replaces an offer or a standby in someone else's name. The one exception is that when the head brings a standby in, it becomes its duty's offer, word for word.
3. The head decides on exactly what they looked at, and their look dates from opening the screen. If any offer or standby in the term has been made, changed or ended since, even if it was changed back, their next adoption, release or bringing in is refused, however much later. For a decline, only that offer or standby counts, which includes its being made. Signing in again or saving something else isn't another look. Their ticks and typed reason stay, and trying again works. Their own changes on that screen refuse nothing, and a decision waits for one that's still being saved. A change that the page can't tell is theirs, as from another tab, counts as a colleague's.
4. No offer is set aside if it could stand. That includes offers that support each other in a circle.
5. An adopted offer can't be changed. It stays adopted unless it's released or handed over, or something that it relies on is released. It keeps its number unless something that it relies on is handed over. A handover frees only the outgoing lecturer, and binds only the incoming one.
6. No adoption or handover binds someone who is then disabled or in the office, or anyone whose offer relies, however indirectly, on an account that's then disabled. Someone whose offer is only renumbered was bound already.
7. Nobody is bound by an offer that the head left unticked. Holding one back changes nothing in it, and ends no standby.
8. A refused adoption changes nothing, and says why, naming every person and duty that's in the way.
9. A dialog whose decision was saved never makes a second one.
10. A standby never counts as cover. It stops no adoption, changes no status, round, hours or download, and never steps up by itself. A lecturer has at most one for a duty, and none for a duty that has their own offer.
11. An offer or a standby takes a listed duty, and names only other listed duties in its term. A duty isn't changed or removed while either takes it or names it.
12. A closed term doesn't change until it's reopened.
13. Each change to offers or standbys adds one line to the history, which says who did what. The history is only ever added to, and a line that's saved now always names the people that it was about, whatever anyone is later called.
14. Nobody is given a name that a colleague has, even one who is only invited, or is disabled.
15. No newly entered name or title, for a person, a duty or a term, has U+2800, any of U+FFF9 to U+FFFC, or a control character other than white space.
16. Nobody joins by themselves, and nobody sees or does more than this table gives them.

| | Visitor | Lecturer | Office | Head |
|-|-|-|-|-|
| See every term, offer, standby, note, mark and blocker, and the history | | yes | yes | yes |
| Make and change their own offers and standbys | | yes | | yes |
| Withdraw their own standby, or their own offer before it's adopted | | yes | yes | yes |
| See email addresses, and invite or disable lecturers | | | yes | yes |
| Manage terms and duties; adopt, hold back, decline, release and bring in; give roles | | | | yes |

## Other rules
These are the ones that neither SPEC.md nor README.md gives.

Offers:
- A lecturer's own offer meets their condition, so two offers that name each other mean "both or neither".
- A blocked offer keeps its duty until its lecturer withdraws it, or the head declines it or brings in a standby.
- "That leads back to" lists only the vacant duties that an offer's blocked conditions lead to. In a circle, that includes those that they reach through the offer itself.
- In a form's conditions, a whole title counts in any capitals and with any spaces around it, and Enter picks it. Other matches follow by title.
- An offer or a standby that hasn't been sent is kept as a draft in that browser, for that account, until it's saved, canceled or discarded.
- An offer or a standby is refused once if the head has edited a duty in that term since the lecturer opened that screen, even if they've signed in again. So is a head's removal of a duty that another has edited.
- A withdrawal is refused once if its lecturer has changed the words in another tab or browser. Nothing that a colleague does makes it stale.

The head's decisions:
- The head gives a reason for declining, releasing or bringing in, and everyone can read it.
- That dialog closes once the page hears that its decision was saved, whatever has happened to the duty since. If the page can't find out, as when the session ends first, it says so, and the dialog stays only while no offer or standby in the term has changed.
- In an open term, the head has a tick box beside each offer under "What survives". The ticked offers are adopted under one number, and with none ticked the button is disabled.
- While that screen is open, a duty that the head unticked stays unticked: after a refusal or an adoption, and even if its offer is changed, replaced, or blocked for a while. Any other offer that comes to stand is ticked.
- The confirmation counts and names the offers that it adopts, and names those held back. No reason is asked for. One that's held back still shows "Can stand".
- A circle is adopted or held back whole. If ticked offers rely on unticked ones, through any chain of conditions, the refusal names all of both, and any marked offer that the ticked ones lead to, even an unticked one.
- "What stands" lists every offer that would stop the adoption, with a link and what to do. That follows the head's ticks, and for everyone else it's as if all were ticked.

People who have left or moved to the office:
- In an open term, each offer from a disabled account is marked "Account disabled", and each unadopted offer from someone in the office is marked "Now in the office". If both are true, the mark and the reason given are the disabled account. A closed term has no marks.
- The marks are in the list of duties and on each duty's page, and change no status or round. A screen that's already open shows a change to them within about two seconds.
- A marked offer's page doesn't say that it becomes binding when the head adopts it.
- An offer's form warns of each marked offer that it would rely on, even through a chain or while it would be blocked. It can still be sent.
- If a marked offer that isn't adopted is in the way, the head holds it back or declines it, or someone in the office withdraws it. If it's adopted, the head is advised to release its lecturer, or, if the duty has an unmarked standby, to hand it over or release them.
- Disabling someone releases nothing, and enabling them lifts the refusal. Duties that were adopted before someone moved to the office count as covered.

Standbys:
- A standby has an offer's conditions, note and checks. It's marked as an unadopted offer would be, on its duty's page. Its form warns of marked offers too, except that for a handover its forecast names the leavers.
- When the duty's offer goes, its standbys stay, and can still be changed or brought in. Anyone may then offer as usual, which ends their own standby for that duty.
- The outgoing lecturer doesn't become a standby. If the duty isn't adopted, the standby that's brought in is an open offer, even if it's blocked.
- A handover's refusal names the standby's own mark, each condition that isn't adopted, and each disabled account that it would rely on, even through unadopted offers.
- The line for bringing one in gives both lecturers, the conditions and the reason, and a handover's renumbered offers.
- A duty's page lists its standbys, oldest first. Changing one keeps its place.
- Each standby, and its form, says whether it would stand and which offers it would unblock or block. For an adopted duty it says instead whether the handover would work, or why not. The head's button is disabled while it would be refused.
- A closed term still lists its standbys, and says that a handover would be refused.
- The list of duties counts each duty's standbys, marked or not, and "Your offers" includes one's own.
- "What stands" links each unmarked standby that would stand where the duty is blocked or has no offer. Those that would unblock the most come first, then by the duty's title, then the oldest.
- An obstacle in "What stands", and the dialog for a release, mention the duty's unmarked standbys.

Names and titles:
- Two duties in a term can't be given the same title, nor two terms the same name.
- Titles and names count as the same if they differ only in capitals, extra spaces or the characters that Unicode says aren't drawn.
- A name or a title that was saved with a character of rule 15 can be copied to a new term, and doesn't stop anyone from taking the same without it.
- A head who is added by the settings is called "Head of department", with a number if that's taken.
