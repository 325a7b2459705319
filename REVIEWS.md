# Reviews

## 2027-01-09, at 8eb4362

I read the server, the page and the claims, and then tried:
- Ticks and the open confirmation, through a restart, an outage, a hidden tab, an ended session, Back, a second tab, and lost or repeated requests.
- A colleague's change at each step of adopting, declining, handing over, withdrawing and editing, and one offer edited in two tabs.
- A visitor, a lecturer and the office calling what isn't theirs, and two heads disabling each other at once.
- Odd names, titles and hours, a long note on a phone, and a confirmation of 61 offers in Chromium.
- On the built server, with the longest titles and notes, a circle of 1,000 duties and 300 that all name each other, and then a kill and a restart. No adoption or release took a second.

### Bugs

**1. A stale look isn't refused if the offer changed while the head was saving something else.**
- Input: Ann offers Logic. The head reads "What stands", presses "Add duties" there, and adds Tea. While that save is on its way, Ann withdraws and Bo offers Logic. The head presses "Done", "Adopt what stands" and "Adopt". In a scene, put `tab.set_network(:late_request(1s))` before pressing "Add".
- Right answer: the adoption is refused, as SPEC.md and rule 3 in NOTES.md say. It is refused if a change comes just before that save or just after it.
- What it did: it bound Bo, with no warning. The list had been redrawn behind the dialog, and the confirmation said only "This binds the lecturers who offered to take Logic", which is what it would have said of Ann.
- The same happens with a changed note or condition, during "Rename", and with a new offer while the save waits out ten seconds offline.
- A handover has it too. Logic is adopted, and Bo and the head both stand by. The head withdraws their own standby on a slow connection, and opens "Hand over to Bo". Bo changes his note before the withdrawal is saved, and "Hand over" then binds him to the new words without a refusal.

**2. Some invisible characters let a lecturer take a colleague's name.**
- Input: Bo has an account. At /account, Ann changes her name to "Bo" followed by U+2800 (a blank Braille cell), or by U+FFFC.
- Right answer: it's refused, as it is with U+200B. NOTES.md says that names which differ only in invisible characters are the same, and rule 11 that nobody is given a colleague's. README.md excepts only look-alike letters and reversed text.
- What it did: it saved the name. Chromium draws both as plain "Bo", and "What stands" lists her offer under that name. A second "Logic" with U+2800 after it is accepted as a duty's title too.

### For the owner to decide
Each of these is as the notes or the ticket say, and could still hurt someone.
- **Reading a duty ticks everything again.** The head unticks Ethics, follows its link to read it, and presses Back. Ethics is ticked, and the next adoption binds its lecturer. Only the confirmation's list shows that.
- **A reopened offer binds again unasked.** Bo's "Ethics if Logic" is adopted with Ann's Logic. Ann is released, Cy offers Logic, and the next adoption binds Bo, who may have made other plans. No mail tells him of either change.
- **A handover is advised even when it would be refused.** Ann holds Logic and is disabled, and its only standby names Library, which isn't adopted. "What stands" says "Hand Logic over or release them first". With such a standby, the dialog for a release also says "A handover would keep everyone else bound", though the button for that is disabled.
- **A look-alike letter passes for a colleague.** Ann can call herself "Bо", with a Cyrillic "о", and her offers then read as Bo's.
- **The first release's history can point at the wrong person.** In test/first_release, Ann becomes "Ann Lee" and Bo becomes "Ann". The history then says both "released Ann from Logic" and "Ann offered to take Ethics", of two different people.
