# I Will If You Will

This is a web app in which a faculty shares out its teaching. The head of department lists a term's unfilled duties, and lecturers reserve them with offers such as "I'll take Logic, if Ethics and the Exam Committee are covered". The app sets aside the offers whose conditions aren't met, round by round. The rest *stand*, even if they only hold each other up in a circle. The head *adopts* those, which binds their lecturers, and everyone sees what blocked the others.

The app also copes with changes of plan.
- The head can *hold back* an offer for a later adoption by unticking it, *decline* one that isn't adopted, or *release* someone from one that is.
- A colleague can *stand by* for a duty that already has an offer. A standby covers nothing until the head *brings it in*. If the duty is adopted, that's a *handover*, and everyone who relied on it stays bound.
- The head and the faculty's *office* invite people, and disable the accounts of those who leave. Offers from people who have left or moved to the office are *marked*.

Each term also has a forecast of what your offer would unblock, a map of who is waiting for whom, each lecturer's hours, and a history. [NOTES.md](NOTES.md) has the rules, and who may do what.

## Trying it
This example adopts two offers that hold each other up. You need Stet, Node 22.15 or later, and one browser window. Start the server from this folder:

    ADMIN_EMAIL=you@example.com ADMIN_PASSWORD='a long password' stet run

1. When it prints `ready 8080`, open http://127.0.0.1:8080 and sign in with that address and password. You are the head.
2. Press "Start a term", name it Spring, and press "Start". Press "Add duties", add Logic and Ethics with 30 hours each, and press "Done".
3. Under "People", press "Invite someone" and invite Ann, at ann@example.com. Invite Bo too, at bo@example.com. No mail is sent. The server prints each invitation instead, with a link that begins `http://127.0.0.1:8080/reset#`.
4. Open Ann's link, set a password, press "Sign in with it", and sign in as her. Open Spring, and then Logic. Under "Only if these duties are covered", type Ethics and press Enter. Press "Make this offer", and the page says:

   > **Set aside in round 1.** It can't stand until someone offers to take Ethics.

5. Use Bo's link in the same way. Open Ethics, and name Logic as his condition. Before you press "Make this offer", the form says:

   > **This offer would stand.** It would unblock Logic.

6. Sign out, and sign in as the head again. Open Spring, and then "What stands". Both offers are ticked and labeled "In a circle", under these words:

   > **2 offers can stand together**
   >
   > That covers 60 hours. Nobody is bound until the head adopts.

7. Press "Adopt what stands", and then "Adopt". The page says "You've adopted 2 offers." "Duties" now shows both as "Adopted", and "History" begins:

   > **Head of department** adopted 2 offers, in adoption 1.

Ctrl-C stops the server. It keeps everything in the folder data/, so delete that to start again.

## What's proved
A proof covers every input, where a test covers only those that it tries. These proofs are about the server, and take Stet's store and accounts on trust. They go by each account's role and by whether it's disabled, and who may change those is only tested.

### The three promises
[SPEC.md](SPEC.md) makes three promises.
1. **Every adopted offer has all its conditions met by offers adopted with it or earlier.** No change can break this, whether it's an adoption, a release or a handover.
2. **A duty holds only one live offer at a time.** A term has room for just one. Nobody replaces someone else's, except that the head may bring in a standby.
3. **Adoption is refused if any lecturer has changed an offer since the head looked.** The server sends the page a *board*, which lists a term's duties and offers, and has a *revision* number. Every change to an offer or a standby raises that number, and the server refuses to adopt from an older one. While it stays the same, so do the offers, the standbys, the duties that they take, and which offers stand.

The third promise also needs the page, whose part is only tested. It has to send the right revision and ticks, and since it redraws as colleagues make changes, it has to stop a head who hasn't read the new board.

### What stands, and what is adopted
- The board has each duty once, with its saved offer and its standbys' words.
- It shows an open offer as standing just when that belongs to some group of offers, such as a circle, that covers every condition of every member. It shows one as blocked just when one of its conditions is shown as uncovered. Standbys count for neither.
- Adopting takes just the offers that the board shows as standing, apart from those that are held back. It rewords or ends no offer or standby, and a refusal changes nothing.
- Adopting works just when the head sends an open term's current revision, some offer is ticked, and no ticked offer is stopped. One is stopped if its lecturer is disabled or in the office, or if it relies on a disabled account or on an offer that's held back.
- An adopted offer isn't reworded. It stays adopted unless it's released or handed over, or something that it relies on is released. It keeps its adoption's number unless something that it relies on is handed over, and no adoption is backdated.
- No adoption or handover binds someone who is then disabled or in the office, or anyone whose offer relies, however indirectly, on an account that's then disabled. This leaves out those who were bound already, and only get a new number.

### Standbys
- A lecturer has at most one standby for a duty, and none for a duty that has their own offer.
- Bringing a standby in works just when the head sends an open term's current revision, and its lecturer is neither disabled nor in the office. For a handover, its conditions also have to be adopted, and mustn't lead to a disabled account's offer, other than the one that it replaces.
- The duty then has that standby's words, and no other offer or standby is made, reworded or removed.
- A handover frees only the outgoing lecturer, and binds only the incoming one. The duty takes the next adoption number, and so do just the adopted offers that rely on it. If the duty wasn't adopted, nothing is adopted or renumbered.

### Who may change what
- Only the head changes terms, duties or what's adopted, or removes someone else's offer or standby.
- Nobody writes someone else's offer or standby, except that the head may make a standby its duty's offer, word for word. The office writes neither.
- Every offer or standby takes a listed duty, and names only other listed duties. A duty doesn't change while one takes it or names it.
- A closed term doesn't change until it's reopened.

### The history
- Every change to offers or standbys adds one line, with who made it and when, and the history is only added to.
- That line lists just the offers and standbys that changed, each with its duty, conditions and lecturer. It leaves out a standby that ends because its lecturer makes an ordinary offer for that duty.
- An adoption's line also lists the offers that it held back, and separately those that it left blocked. A handover's line has its number.

### Names and titles
- Nobody is given a name that someone else has. Which spellings count as the same name is only tested.
- No new name for a person or a term, and no title that's added to a term or edited, has a character from the list of blank ones. Which characters are on that list is only tested, and so is that a new term's first duties are just copies. For the name of a head whom the settings add, this is checked on every call.

### Single steps
These are proved only of the functions that decide, in share/settling.stet and src/term_*.stet. The checks that come before those are only tested, and so is that a change or a removal is then saved as it was asked for.
- Each offer that's set aside names a duty that has no offer, or whose offer went in an earlier round.
- Any offer for a free duty is accepted, and so is a lecturer's first standby for a duty that has someone else's offer, if it names only other listed duties. It's also proved that these two are saved as they were sent.
- Any change to an open offer or to a standby is accepted, if it names only other listed duties.
- Removing an offer is refused only if it's adopted.
- A release is refused only for an old revision or an offer that isn't adopted. It removes that offer alone, and reports just those that it reopens.

### Data from earlier releases
The proofs are about this release's changes. When a new release starts, it checks the terms that are already saved for three things: that adopted offers have their conditions met, that offers and standbys take and name only listed duties, and that nobody stands by for their own offer. Nothing else is known of what an earlier release saved.

## What's only tested
Nothing that the page draws or works out is proved.
- Tests read back its statuses, reasons, rounds, totals, map and download, and the order and marks of standbys. They also cover who has tick boxes, how long the ticks last, and what a confirmation or a refusal says.
- The marks, a form's warning about them, a standby's forecast and the lists in "What stands" are compared with slow models. Forecasts, the warning before a release and the list of what would stop an adoption are compared with what the server then does.
- A decision is refused once just if a colleague has changed what it's about, whether the head was watching, offline, signed out or saving something else. That's tried for all six kinds of decision, after generated mixes of those.
- A decision's dialog closes once it's saved, and otherwise keeps its reason, through late and lost replies and an ended session.
- An offer's or a standby's form keeps its conditions and its note until they're sent, and lists first the duty whose whole title was typed. Each form for a name or a title says why it refuses a blank character.

Some of the server's work is only tested too.
- Tests cover who may read what, that nobody can join uninvited, and that duties' titles and terms' names aren't repeated.
- They check that the board has the right round for each blocked offer, and that an offer is refused if a duty has been edited since its lecturer looked.
- In the history, they check the head's reasons, which conditions were unmet, whether something was withdrawn or declined, whether a vacant duty's new offer was made or brought in, and that none is listed twice. They read it back in order, with its times and everyone's name of today. The history knows a duty by its title.
- Six races are each run in about 200 orders. They're for one duty, between two handovers and changes to their standbys, between an adoption and a withdrawal, between two adoptions with different ticks, between an adoption and changes to accounts, and among four different calls.
- Other tests lose replies, crash the server, open the stores that four earlier releases wrote, and run a term of 300 duties on the built server.

## Limits
- **Ticks aren't saved.** Each visit to "What stands" starts with everything ticked, even after a reload, or after following a link to a duty and pressing Back. Read the confirmation's list before you adopt.
- **A reopened offer can bind its lecturer again without their being asked.** A release reopens the adopted offers that relied on it, and a later adoption takes them if they stand again. No mail is sent about offers or adoptions, so a lecturer who has made other plans should withdraw.
- **A handover can be advised though it would be refused.** "What stands" and the dialog for a release suggest one whenever the duty has an unmarked standby, even if that names a duty that isn't adopted. The duty's page says whether it would work.
- **A standby that's being written loses its conditions from sight if the duty's offer goes.** The page then shows an empty form for an ordinary offer, and the unsaved draft below it lists only the note.
- **An invitation that the mail relay refuses looks like any other.** The inviter is told that it's on its way, and only the server's log says that it wasn't sent.
- **Inviting someone again resets their role.** That's the only way to renew an expired link, and the form starts at "Lecturer", so choose their role again.
- **Two names can look alike.** People choose their own, and one that passes for a colleague's by a letter such as a Cyrillic "А", or by reversed text, isn't refused. A new name or title can't have U+2800, any of U+FFF9 to U+FFFC, or a control character other than white space, but no list can cover all that a font leaves blank. Names and titles that an earlier release saved twice, or with such a character, stay as they are.
- **The oldest history lines can seem to name the wrong person.** The history shows everyone by today's name. But a line that was saved before it recorded lecturers' accounts keeps the names that it lists, which may since have passed to someone else. Its author still has today's name. A name that the head typed in a reason also stays as typed.

## Working on it
To check a change, run `stet prove --thorough` and then `stet test --thorough --scripts`. The scripts need Python 3, and one script and a few tests use Chromium. `stet run --watch` serves the page on port 8081 and follows your edits. It still prints invitations with port 8080, so change that to 8081. [AGENTS.md](AGENTS.md) says what each change has to do.

- share/ is used by both the server and the page. Start with settling.stet, which is the whole idea.
- src/ is the server. term.stet and its parts change a term, and decisions.stet has the head's mutations. adoptions.stet says what stops an adoption, and handovers.stet what stops a standby from being brought in. access.stet says who may do what. No table is private, since the whole faculty sees every term.
- src/state.stet lists the rules that are proved of every change, and checks them again as it's saved. term_rules.stet and history_rules.stet spell them out, and revisions.stet proves that an equal revision is enough.
- site/src/ is the page, with a file for each screen. looks.stet keeps track of what colleagues have changed since a screen was opened. Stet's `deciding_on` can't do that, since a sign-in or another save resets it. So only the button that withdraws one's own offer or standby uses `deciding_on`, to catch a change from one's other tabs.

The page uses Stet's data table, tabs, dialogs, menus, toasts, drafts and MultiSelect. It leaves out extra/zoomable, since the map keeps one width and grows down the page, and RelativeTime, which only shows the date to a mouse.

## Putting it online
Stet's pages are still experimental.

For a hosting service, run `stet release --verify --target x86_64-linux-gnu` and then `stet deploy docker`, which adds a Dockerfile and out/backup. Ship everything in out/, and give it these settings. In Stet's full download, `stet doc DEPLOY BACKUPS` has the rest.
- HOST=0.0.0.0 serves other machines, and PORT is 8080 by default. HOSTS lists the names that people call it by, separated by commas, such as notes.example.com or a router's nas.lan or nas.fritz.box. The server refuses any other, apart from an address or a local name such as localhost.
- STET_BEHIND_PROXY=https says that a proxy in front of it handles TLS. With no proxy, as on a local network, set it to `none`. Passwords and cookies then travel unencrypted.
- DATA is the folder that it saves in, which has to be on a disk that lasts. After the first start, set DATA_THERE=1, so that it won't start empty if that disk is missing. Back it up with `out/backup --from FOLDER --to NEW_FOLDER`, and never with cp. Going back to an earlier release takes a backup, since it won't start on data that this one has added to.
- ADMIN_EMAIL and ADMIN_PASSWORD add a head. Use an address that's yours, since its mail can reset the password. Without a head, the server starts, but nobody can sign in. If no head can sign in, a new address adds another, and any head can demote or disable another.
- SMTP is the mail relay's HOST:PORT, and SMTP_LOGIN is user:password@HOST if it needs a login. MAIL_FROM is the sender's address, and SITE_URL is where a mail's links lead.
