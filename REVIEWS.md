# Reviews

## 2027-01-09, at 8eb4362

I read the server, the page and the claims, and then tried:
- Ticks and the open confirmation, through a restart, an outage, a hidden tab, an ended session, Back, a second tab, and lost or repeated requests.
- A colleague's change at each step of adopting, declining, handing over, withdrawing and editing, and one offer edited in two tabs.
- A visitor, a lecturer and the office calling what isn't theirs, and two heads disabling each other at once.
- Odd names, titles and hours, a long note on a phone, and a confirmation of 61 offers in Chromium.
- On the built server, with the longest titles and notes, a circle of 1,000 duties and 300 that all name each other, and then a kill and a restart. No adoption or release took a second.

### Bugs

**1. A stale look isn't refused if the offer changed while the head was saving something else.**
- Input: Ann offers Logic. The head reads "What stands", presses "Add duties" there, and adds Tea. While that save is on its way, Ann withdraws and Bo offers Logic. The head presses "Done", "Adopt what stands" and "Adopt". In a scene, put `tab.set_network(:late_request(1s))` before pressing "Add".
- Right answer: the adoption is refused, as SPEC.md and rule 3 in NOTES.md say. It is refused if a change comes just before that save or just after it.
- What it did: it bound Bo, with no warning. The list had been redrawn behind the dialog, and the confirmation said only "This binds the lecturers who offered to take Logic", which is what it would have said of Ann.
- The same happens with a changed note or condition, during "Rename", and with a new offer while the save waits out ten seconds offline.
- A handover has it too. Logic is adopted, and Bo and the head both stand by. The head withdraws their own standby on a slow connection, and opens "Hand over to Bo". Bo changes his note before the withdrawal is saved, and "Hand over" then binds him to the new words without a refusal.

**2. Some invisible characters let a lecturer take a colleague's name.**
- Input: Bo has an account. At /account, Ann changes her name to "Bo" followed by U+2800 (a blank Braille cell), or by U+FFFC.
- Right answer: it's refused, as it is with U+200B. NOTES.md says that names which differ only in invisible characters are the same, and rule 11 that nobody is given a colleague's. README.md excepts only look-alike letters and reversed text.
- What it did: it saved the name. Chromium draws both as plain "Bo", and "What stands" lists her offer under that name. A second "Logic" with U+2800 after it is accepted as a duty's title too.

### For the owner to decide
Each of these is as the notes or the ticket say, and could still hurt someone.
- **Reading a duty ticks everything again.** The head unticks Ethics, follows its link to read it, and presses Back. Ethics is ticked, and the next adoption binds its lecturer. Only the confirmation's list shows that.
- **A reopened offer binds again unasked.** Bo's "Ethics if Logic" is adopted with Ann's Logic. Ann is released, Cy offers Logic, and the next adoption binds Bo, who may have made other plans. No mail tells him of either change.
- **A handover is advised even when it would be refused.** Ann holds Logic and is disabled, and its only standby names Library, which isn't adopted. "What stands" says "Hand Logic over or release them first". With such a standby, the dialog for a release also says "A handover would keep everyone else bound", though the button for that is disabled.
- **A look-alike letter passes for a colleague.** Ann can call herself "Bо", with a Cyrillic "о", and her offers then read as Bo's.
- **The first release's history can point at the wrong person.** In test/first_release, Ann becomes "Ann Lee" and Bo becomes "Ann". The history then says both "released Ann from Logic" and "Ann offered to take Ethics", of two different people.

## 2027-01-09, at 3fa49a3

The code is the same as in the review above, so I looked elsewhere, mostly in Chromium against the built server. I tried:
- The picker by keyboard, paste and an input method, and drafts through signing out, another account, another term and 40 days.
- A second head adopting or releasing under an open dialog, a head demoted on "What stands", signing in again, and replies that stall.
- Inviting again, disabling or promoting someone who is only invited, 150 invitations at once, and a relay that's slow, down or refuses an address.
- A store that's cut short, damaged, reached through a link or opened twice. None lost anything without saying so.
- The table's search, the download, the map, odd addresses, ten tabs, and plain HTTP under a local name.
- Each of a term's screens with 300 duties and about 600 standbys. None took two seconds.

### Bugs

**3. A stale look isn't refused if the offer changed while the head's session had ended.**
- Input: Ann offers Logic, and Cy offers Ethics. The head reads "What stands" and unticks Ethics. Their session ends, as it does after 30 days, or if they change their password in another browser. While "Your session has ended" covers the screen, Ann withdraws and Bo offers Logic. The head signs in there, and presses "Adopt what stands" and "Adopt".
- Right answer: the adoption is refused, as SPEC.md and rule 3 in NOTES.md say. It's still the same visit, with Ethics unticked. It is refused if the change comes just before the session ends, or if the confirmation was already open.
- What it did: it bound Bo, with no warning. The list had been redrawn, and the confirmation named only Logic and Ethics, as it would have for Ann.
- A handover has it even with its dialog open. The head opens "Hand over to Bo" and types a reason, the session ends, and Bo changes his note to "Only half". The head signs in and presses "Hand over", and Bo is bound to the new words.
- This is like bug 1, but it needs no slow connection. The gap lasts until the head signs in.

**4. A decline that has worked can leave its dialog open, aimed at the next lecturer's offer.**
- Input: the head declines Ann's offer for Logic, with the reason "Ann, you are on leave." The server saves that, but the head's connection stalls for three seconds, and Bo offers Logic meanwhile. In a scene, put `tab.set_network(:lost_reply(1))` before pressing "Decline", and stay `:offline` until Bo has offered. In Chromium, with the replies held up, I saw it in four tries of six.
- Right answer: the dialog closes, as it does when nobody offers. The head never asked to decline Bo, and hasn't seen his offer.
- What it did: the dialog stayed open with the reason still in it, and nothing said that the decline had worked. Only its heading changed, to "Decline Bo's offer?". Pressing "Decline" again removed Bo's offer with no refusal, and the history now says for good "declined Bo's offer for Logic", with "Ann, you are on leave."
- If it's Ann who offers again, with a new note, not even the heading changes, and the second press removes her new offer.

### For the owner to decide
- **An unnoticed change to a standby stops counting after ten minutes.** The head has an adopted duty's page open, and Bo changes his standby. Eleven minutes later the head declines Cy's standby, and then hands over to Bo. That's accepted, though after five seconds it's refused. Rule 3 has no such limit, but the dialog does show Bo's new words.
- **A standby that's being written loses its conditions from sight if the duty's offer goes.** Ann has picked Ethics in her standby form when Bo withdraws. She's now shown "I'll take Logic, with no conditions" and "Make this offer". The unsaved draft below that lists her note, and not Ethics.
- **Typing a whole title and pressing Enter can pick another duty.** "Library" picks "Advanced Library", if the term has both. The form shows that, but one more Enter sends the offer.
- **An invitation that the relay refuses looks like any other.** The inviter is told that it's on its way, and only the server's log says that it wasn't sent.
- **Inviting someone again resets their role.** It's the only way to renew an expired link, and the form starts at "Lecturer". So a head who renews another head's invitation makes them a lecturer, unless they choose the role again.
