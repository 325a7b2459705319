# Notes

## Open questions
None.

## Rules that always hold
1. Nobody is held to an offer unless every duty that it names is covered, by an offer that was adopted with it or earlier.
2. A duty holds one offer at a time. Nobody's offer is replaced by someone else's, except when the head brings in a standby.
3. The head adopts or brings in exactly what they looked at. If any offer or standby has been made, changed or ended since, even if it was changed back, that's refused, whatever the head did meanwhile and however much later.
4. No offer is set aside if it could stand. That includes offers that support each other in a circle.
5. Nobody makes or rewords an offer or a standby in someone else's name. The one exception is that a standby becomes its lecturer's offer, word for word, when the head brings it in.
6. An adopted offer can't be changed, and only the head can end it. It stays adopted unless it's released or handed over, or something that it relies on is released. It keeps its number unless something that it relies on is handed over.
7. Only the head starts terms, lists duties, adopts offers, brings in standbys, and removes other people's offers or standbys.
8. An offer or a standby takes a listed duty, and names only other listed duties. A duty isn't changed or removed while either takes it or names it.
9. A closed term doesn't change until it's reopened.
10. Each change to offers or standbys adds one line to the history, which says who did what. The history is only ever added to.
11. Nobody is given a name that a colleague has, even one who is only invited, or is disabled.
12. No adoption or handover binds anyone whose offer relies, however indirectly, on an account that's disabled at that moment. Someone whose offer is only renumbered was bound already.
13. No adoption or handover binds someone who is then disabled or in the office.
14. A history line that's saved now always names the people that it was about, whatever anyone is later called.
15. A handover frees only the outgoing lecturer, and binds only the incoming one.
16. A standby never counts as cover. It stops no adoption, changes no status, round, hours or download, and never steps up by itself.
17. A lecturer has at most one standby for a duty, and none for a duty that has their own offer.
18. Nobody is bound by an offer that the head left unticked.
19. Holding an offer back changes nothing in it, and ends no standby.
20. A refused adoption changes nothing, and says why.
21. A dialog whose decision was saved never makes a second one.
22. No newly entered name or title, for a person, a duty or a term, has U+2800, any of U+FFF9 to U+FFFC, or a control character other than white space.

Who may see and do what:

| | Visitor | Lecturer | Office | Head |
|-|-|-|-|-|
| See every term, offer, standby, note, mark and blocker, and the history | | yes | yes | yes |
| Make and change their own offers and standbys | | yes | | yes |
| Withdraw their own standby, or their own offer before it's adopted | | yes | yes | yes |
| See email addresses, and invite or disable lecturers | | | yes | yes |
| Manage terms and duties; adopt, hold back, decline, release and bring in; give roles | | | | yes |

## Other rules
- Nobody joins by themselves. The head or the office invites them.
- An offer takes one duty, and names any number of others in the same term.
- In any form's conditions, a duty whose whole title is what was typed, in any capitals and with any spaces around it, is listed first, and Enter picks it. Other matches follow by title.
- A lecturer's own offer meets their condition, so two offers that name each other mean "both or neither".
- A blocked offer keeps its duty until its lecturer withdraws it, or the head declines it or brings in a standby.
- "That leads back to" lists only the vacant duties that an offer's blocked conditions lead to. In a circle, that includes those that they reach through the offer itself.
- There's no quota on a lecturer's offers, or on their changes to them.
- Only changes to offers and standbys in the same term make the head's look stale. For a decline, only a change to that offer or standby does, which includes its being made.
- The head's look dates from opening the screen. Signing in again or saving something else isn't another look. Their next decision on what has changed is refused once, their ticks and typed reason stay, and trying again works.
- The head's own changes on that screen refuse nothing, and a decision waits for one that's still being saved. Where the page can't tell whose a change was, as with one from another tab, it refuses once.
- The head may release someone from an adopted duty, which reopens every adopted offer that relied on it. A reopened offer can be adopted again without its lecturer being asked.
- An offer or a standby is refused once if the head has edited a duty in that term since the lecturer opened that screen. So is a head's removal of a duty that another has edited. Signing in again isn't another look for these either.
- An offer that hasn't been sent is kept as a draft in that browser, for that account, until it's saved, canceled or discarded.
- Two duties in a term can't have the same title, and two terms can't have the same name.
- Titles and names count as the same if they differ only in capitals, extra spaces or the characters that Unicode says aren't drawn. Any that are already saved twice stay as they are.
- A form says why it refuses a character of rule 22. A name or a title that was saved with one stays as it is, can be copied to a new term, and doesn't stop anyone from taking the same without it.
- People choose their own names. Look-alike letters and reversed text aren't refused. No list can cover all that a font leaves blank, so some other character may still let one name or title pass for another.
- The history shows everyone by today's name, as a line's author and wherever a line lists them. README.md has the limit for older lines.
- A head who is added by the settings is called "Head of department", with a number if that's taken.
- The head gives a reason for declining, releasing or bringing in, and everyone can read it.
- That dialog closes once the page hears that its decision was saved, whatever has happened to the duty since. If the page can't find out, as when the session ends first, it says so, and the dialog stays only while no offer or standby in the term has changed.
- An adoption is refused while a ticked offer is from a disabled account, or from someone now in the office. The head holds that offer back or declines it first, or someone in the office withdraws it. If both are true, the reason given is the disabled account.
- Duties that were adopted before someone moved to the office count as covered, and stop nothing.
- An adoption is also refused while a ticked offer relies on a disabled account's adopted duty, through any chain of conditions. The head is advised to release them, or, if the duty has an unmarked standby, to hand it over or release them. A leaver's duty that no ticked offer relies on stops nothing.
- A refusal changes nothing, and names every person and duty that's in the way.
- Accounts count as they are at the moment of adoption. Disabling someone releases nothing, and enabling them lifts the refusal.
- In an open term, each offer from a disabled account is marked "Account disabled", and each unadopted offer from someone in the office is marked "Now in the office". The marks are in the list of duties and on each duty's page, and change no status or round. A closed term has none.
- A marked offer's page doesn't say that it becomes binding when the head adopts it.
- "What stands" lists every offer that would stop the adoption, with a link and what to do. That follows the head's ticks, and for everyone else it's as if all were ticked.
- An offer's form warns of each marked offer that it would rely on, even through a chain or while it would be blocked. It can still be sent.
- A screen that's already open shows a change to the marks within about two seconds.
- No mail is sent about offers or adoptions. People see them on the board and in the history.

Holding back:
- In an open term, the head has a tick box beside each offer under "What survives". Adopting takes the ticked offers, under one number. With none ticked the button is disabled, and the server refuses too.
- The confirmation counts and names the offers that it adopts, and names those held back. No reason is asked for.
- An offer that's held back stays open, and still shows "Can stand". The adoption's line lists it under "Held back", apart from the blocked offers.
- An adoption is refused while a ticked offer relies on an unticked one, through any chain of conditions. So a circle is adopted or held back whole. "What would stop the adoption" and the refusal name all of both, and any marked offer that the ticked ones lead to, even an unticked one.
- Ticks aren't saved. All start ticked on each visit to "What stands", even after a reload, Back, or a look at another screen.
- While that screen is open, a duty that the head unticked stays unticked: after a refusal or an adoption, and even if its offer is changed, replaced, or blocked for a while. Any other offer that comes to stand is ticked.

Standbys:
- A lecturer can stand by for a duty that has someone else's offer, adopted or not. A standby has conditions and a note, with an offer's checks and drafts. Its form warns of marked offers as an offer's does, except that for a handover its forecast names the leavers.
- When the duty's offer goes, its standbys stay, and can still be changed or brought in. Anyone may then offer as usual, which ends their own standby for that duty, with no line of its own in the history.
- A standby is marked as an unadopted offer would be, on its duty's page. A marked one can't be brought in.
- Bringing one in ends the duty's offer, if it has one, and leaves the other standbys. The outgoing lecturer doesn't become a standby. If the duty isn't adopted, the new offer is open, even if it's blocked.
- If the duty is adopted, that's a handover. The new offer takes the next adoption number, and so does every adopted offer that relies on the duty, however indirectly and whoever's it is. Nothing else is adopted or renumbered.
- A handover is refused if the standby names a duty that isn't adopted, or would then rely on a disabled account through any chain, even one through unadopted offers. The outgoing offer doesn't count, and nor do obstacles elsewhere. The refusal names all of these, and the standby's own mark.
- The line for bringing one in gives both lecturers, the conditions and the reason, and a handover's number and renumbered offers.
- A duty's page lists its standbys, oldest first. Changing one keeps its place.
- Each standby, and its form, says whether it would stand and which offers it would unblock or block. For an adopted duty it says instead whether the handover would work, or why not, since a handover blocks and unblocks nothing. The head's button is disabled while it would be refused.
- A closed term still lists its standbys, and says that a handover would be refused.
- The list of duties counts each duty's standbys, marked or not, and "Your offers" includes one's own.
- "What stands" links each unmarked standby that would stand where the duty is blocked or has no offer. Those that would unblock the most come first, then by the duty's title, then the oldest.
- An obstacle in "What stands", and the dialog for a release, mention the duty's unmarked standbys.
