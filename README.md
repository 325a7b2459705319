# I Will If You Will

A faculty's teaching exchange. The head of department lists a term's unfilled duties, and lecturers reserve them with offers such as "I'll take Logic, if Ethics and the Exam Committee are covered". The app sets aside the offers whose conditions aren't met, round by round, and what survives can stand together, even if it only holds itself up in a circle. The head adopts that, and everyone sees what blocked the rest. To have a word with someone first, the head unticks their offer, which holds it back for a later adoption.

A colleague can stand by for a duty that already has an offer. A standby covers nothing until the head brings it in. If the duty is adopted, that hands it over in one step, and everyone who relied on it stays bound.

Each term also has a forecast of what your offer would unblock, a map of who is waiting for whom, each lecturer's hours, and a history. Offers from people who have left or moved to the office are marked, and "What stands" lists those that would stop an adoption. [NOTES.md](NOTES.md) has the rules, and who may do what.

## Starting it

    ADMIN_EMAIL=you@example.com ADMIN_PASSWORD='a long password' stet run --watch

Open http://127.0.0.1:8081 and sign in, as the head. Start a term, add its duties, and invite lecturers from People. `stet run` prints each invitation's link in place of mailing it. It needs Node 22.15 or later. With no settings the server starts, but nobody can sign in until it's given a head. Any head can demote or disable another.

To check a change, run `stet prove --thorough` and `stet test --thorough --scripts`. The scripts need Python 3, and one script and a few tests use Chromium.

## What's proved
These proofs are about the server, and take Stet's store and accounts on trust. They go by each account's role, and by whether it's disabled. Who may change those is only tested.

Every change keeps these rules, which are also checked as it's saved (src/state.stet):
- Every adopted offer has all its conditions met by offers adopted with it or earlier.
- Every offer or standby takes a listed duty, and names only other listed duties. A duty has room for only one offer, and one standby from each lecturer. Nobody stands by for their own offer.
- No adoption or handover binds someone who is then disabled or in the office, or anyone whose offer relies, however indirectly, on an account that's then disabled. This leaves out those who were bound already, and only get a new adoption number.
- Nobody writes or replaces someone else's offer or standby, except that the head may make a standby its duty's offer, word for word. The office writes neither, and an adopted offer isn't reworded.
- An offer stays adopted unless it's released or handed over, or something that it relies on is released. It keeps its adoption's number unless something that it relies on is handed over. No adoption is backdated.
- A handover frees only the outgoing lecturer, binds only the incoming one, and takes the next number.
- Only the head changes terms, duties or what's adopted, or removes someone else's offer or standby.
- A duty doesn't change while an offer or a standby takes it or names it, and a closed term doesn't change until it's reopened.
- Nobody is given a name that someone else has. Which spellings count as the same name is only tested, so two names can still look alike.
- No new name for a person or a term, and no title that's added to a term or edited, has a character from the list of blank ones. Which characters are on that list is only tested, and so is that a new term's first duties are just copies.
- Every change to offers or standbys adds one line to the history, with who made it and when, and the history is only added to.
- That line lists just the offers and standbys that changed, each with its duty, conditions and lecturer. It leaves out a standby that ends because its lecturer makes an ordinary offer for that duty.
- An adoption's line also lists the offers that it held back, and separately those that it left blocked. A handover's line has its number.

When a new release starts, it checks the first two rules on all the saved terms. The others say nothing about what an earlier release saved.

The server refuses to adopt, or to bring a standby in, from an out-of-date board. The *board* is the list of a term's duties and offers that it sends to the page. Each has a *revision* number, which the page sends back with the head's decision. The page redraws as colleagues make changes, so it also has to stop a head who hasn't read the new board. That is only tested, and so is sending the right revision and ticks.
- The board has each duty once, with its saved offer and its standbys' words (src/boards.stet).
- It shows an open offer as standing just when it belongs to some group of offers, such as a circle, that covers every condition of every member. It shows one as blocked just when one of its conditions is shown as uncovered. Standbys count for neither.
- Every change to an offer or a standby raises the revision. While that stays the same, so do the offers, the standbys, the duties that they take, and which offers stand (src/revisions.stet).
- Adopting takes just the offers that the board shows as standing, apart from those that are held back. It rewords or ends no offer or standby, and a refusal changes nothing (src/decisions.stet).
- Adopting works just when the head sends an open term's current revision, some offer is ticked, and no ticked offer is stopped. One is stopped if its lecturer is disabled or in the office, or if it relies on a disabled account or on an offer that's held back. What a refusal says is only tested.
- Bringing a standby in works just when the head sends an open term's current revision, and its lecturer is neither disabled nor in the office. For a handover, its conditions also have to be adopted, and mustn't lead to a disabled account's offer, other than the one that it replaces (src/handovers.stet).
- The duty then has that standby's words, and no other offer or standby is made, reworded or removed. If the duty was adopted, just the adopted offers that rely on it take the new number too. If it wasn't, nothing is adopted or renumbered.

The rest is proved only of the functions that decide (share/settling.stet and src/term_*.stet). The checks that come before those, and that a change or a removal is then saved as it was asked for, are only tested.
- Each offer that's set aside names a duty that has no offer, or whose offer went in an earlier round.
- Any offer for a free duty is accepted, and so is a lecturer's first standby for a duty that has someone else's offer, if it names only other listed duties. It's also proved that these two are saved as they were sent.
- Any change to an open offer or to a standby is accepted, if it names only other listed duties.
- Removing an offer is refused only if it's adopted.
- A release is refused only for an old revision or an offer that isn't adopted. It removes that offer alone, and reports just those that it reopens.

## What's only tested
- All that the page draws or works out: statuses, reasons, rounds, forecasts, totals, the map and the download. The warning before a release is compared with what the release does, and each forecast with the board that would follow.
- Which offers are marked, a form's warning about them, and the list of what would stop an adoption. Each is compared with a slow model, and the list with the server's refusal, for any ticks.
- Who has tick boxes, how long the ticks last, and what the confirmation says.
- The order of a duty's standbys, their marks, their forecasts, and where else they're shown. Forecasts and the list in "What stands" are compared with a slow model, and a handover's forecast with what the server then does.
- That a decision is refused once just if a colleague has changed what it's about, whether the head was watching, offline, signed out or saving something else. It's tried for all six kinds of decision, after generated mixes of those.
- That a decision's dialog closes once it's saved, and otherwise keeps its reason, through late and lost replies and an ended session.
- That an offer's or a standby's form keeps its conditions and its note until they're sent, and lists first the duty whose whole title was typed.
- That each form says why it refuses a blank character, and that a name or a title that was saved with one stops nothing else (test/fourth_release).
- That the board shows the right round for each blocked offer, and that an offer is refused if a duty has been edited since its lecturer looked.
- In the history: the head's reasons, which conditions were unmet, whether something was withdrawn or declined, whether a vacant duty's new offer was made or brought in, that none is listed twice, and reading it back in order, with its times and everyone's name of today. Three tests open stores that earlier releases wrote (test/first_release, test/second_release, test/third_release).
- Who may read what, and that duties' titles and terms' names aren't repeated. The history knows a duty by its title.
- Six races, each in about 200 orders: for one duty, between two handovers and changes to their standbys, between an adoption and a withdrawal, between two adoptions with different ticks, between an adoption and changes to accounts, and among four different calls.
- Lost replies, crashes, and a term of 300 duties on the built server.

## Limits
- People choose their own names. One that only looks like a colleague's, by a letter such as a Cyrillic "А" or by reversed text, isn't refused.
- A new name or title can't have U+2800, any of U+FFF9 to U+FFFC, or a control character other than white space. No list can cover all that a font leaves blank, so some other character may still let one pass for another. Those that are already saved stay as they are.
- The history shows everyone by today's name, with one exception. A line that was saved before the history recorded lecturers' accounts keeps the names that it lists, which may since have passed to someone else. Its author still has today's name. A name that the head typed in a reason stays as typed.

## Finding your way
- share/ is used by both the server and the page. Start with settling.stet, which is the whole idea.
- src/ is the server. term.stet and its parts change a term, term_rules.stet judges each change, history_rules.stet judges its line in the history, handovers.stet says what stops a standby from being brought in, and access.stet says who may do what. No table is private, since the whole faculty sees every term.
- site/src/ is the page, with a file for each screen. looks.stet keeps track of what colleagues have changed since a screen was opened, in place of Stet's `deciding_on`, which a sign-in or another save resets. The page uses Stet's data table, tabs, dialogs, menus, toasts, drafts and MultiSelect. It leaves out extra/zoomable, since the map keeps one width and grows down the page, and RelativeTime, which only shows the date to a mouse.

## Putting it online
Stet's pages are experimental, and `stet doc KNOWN.pages` lists their known bugs.

For a hosting service, run `stet release --verify --target x86_64-linux-gnu` and then `stet deploy docker`, which adds a Dockerfile and out/backup. Ship everything in out/, and give it these settings. `stet doc DEPLOY BACKUPS` has the rest.
- HOST=0.0.0.0 serves other machines, and PORT is 8080 by default. HOSTS lists the names that people call it by, separated by commas, such as notes.example.com or a router's nas.lan or nas.fritz.box. The server refuses any other, apart from an address or a local name such as localhost.
- STET_BEHIND_PROXY=https says that a proxy in front of it handles TLS. With no proxy, as on a local network, set it to `none`. Passwords and cookies then travel unencrypted.
- DATA is the folder that it saves in, which has to be on a disk that lasts. After the first start, set DATA_THERE=1, so that it won't start empty if that disk is missing. Back it up with `out/backup --from FOLDER --to NEW_FOLDER`, and never with cp. Going back to an earlier release takes a backup, since it won't start on data that this one has added to.
- ADMIN_EMAIL and ADMIN_PASSWORD add a head. Use an address that's yours, since its mail can reset the password. If no head can sign in, a new address adds another.
- SMTP is the mail relay's HOST:PORT, and SMTP_LOGIN is user:password@HOST if it needs a login. MAIL_FROM is the sender's address, and SITE_URL is where a mail's links lead.
