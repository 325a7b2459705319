# I Will If You Will

A faculty's teaching exchange. The head of department lists a term's unfilled duties, and lecturers reserve them with offers such as "I'll take Logic, if Ethics and the Exam Committee are covered". The app sets aside the offers whose conditions aren't met, round by round, and what survives can stand together, even if it only holds itself up in a circle. The head adopts that, and everyone sees what blocked the rest.

Each term also has a forecast of what your offer would unblock, a map of who is waiting for whom, each lecturer's hours, and a history. [NOTES.md](NOTES.md) has the rules, and who may do what.

## Starting it

    ADMIN_EMAIL=you@example.com ADMIN_PASSWORD='a long password' stet run --watch

Open http://127.0.0.1:8081 and sign in, as the head. Start a term, add its duties, and invite lecturers from People. `stet run` prints each invitation's link in place of mailing it. It needs Node 22.15 or later. With no settings the server starts, but nobody can sign in until it's given a head. Any head can demote or disable another.

To check a change, run `stet prove --thorough` and `stet test --thorough --scripts`. The scripts need Python 3, and one script and one test use Chromium.

## What's proved
For every mutation, and also checked as each change is saved (src/state.stet):
- Every adopted offer has all its conditions met by offers adopted with it or earlier.
- Nobody writes or replaces someone else's offer, and an adopted one isn't reworded. A duty has room for only one offer.
- Only the head changes terms, duties or what's adopted, or removes someone else's offer.
- A duty doesn't change while an offer takes it or names it, a closed term doesn't change until it's reopened, and the history is only added to.
- Every change to an offer raises its term's revision, and the call that adopts is refused unless it brings the current one. That the page sends the revision that the head was shown is only tested.

For the functions that decide (share/settling.stet, src/term_offers.stet, src/term_adoption.stet):
- An offer is set aside only if there's no group of offers that it could stand in. Each one that's set aside names a duty that has no offer, or whose offer went in an earlier round.
- Adopting leaves out no offer that could stand. `Term.adopt` refuses only if the revision is old or there's nothing new to adopt.
- `Term.make_offer` accepts any offer for a free duty that names only other listed duties. The checks before those two, and that their result is saved, are only tested.

The proofs take Stet's store on trust.

## What's only tested
- All that the page shows: statuses, reasons, forecasts, totals, the map and the download.
- That a release reopens no more than it has to, which is compared with a slow model, and that the history records each event.
- Who may read what, that the office makes no offers, and that nothing is adopted from a disabled account.
- Races, lost replies, crashes, and a term of 300 duties on the built server.

## Finding your way
- share/ is used by both the server and the page. Start with settling.stet, which is the whole idea.
- src/ is the server. term.stet and its parts change a term, term_rules.stet judges each change, and access.stet says who may do what. No table is private, since the whole faculty sees every term.
- site/src/ is the page, with a file for each screen. It uses Stet's data table, tabs, dialogs, menus, toasts and MultiSelect. It leaves out extra/zoomable, since the map keeps one width and grows down the page.

## Putting it online
Stet's pages are experimental, and `stet doc KNOWN.pages` lists their known bugs.

For a hosting service, run `stet release --verify --target x86_64-linux-gnu` and then `stet deploy docker`, which adds a Dockerfile and out/backup. Ship everything in out/, and give it these settings. `stet doc DEPLOY BACKUPS` has the rest.
- HOST=0.0.0.0 serves other machines, and PORT is 8080 by default. HOSTS lists the names that people call it by, separated by commas, such as notes.example.com or a router's nas.lan or nas.fritz.box. The server refuses any other, apart from an address or a local name such as localhost.
- STET_BEHIND_PROXY=https says that a proxy in front of it handles TLS. With no proxy, as on a local network, set it to `none`. Passwords and cookies then travel unencrypted.
- DATA is the folder that it saves in, which has to be on a disk that lasts. After the first start, set DATA_THERE=1, so that it won't start empty if that disk is missing. Back it up with `out/backup --from FOLDER --to NEW_FOLDER`, and never with cp.
- ADMIN_EMAIL and ADMIN_PASSWORD add a head. Use an address that's yours, since its mail can reset the password. If no head can sign in, a new address adds another.
- SMTP is the mail relay's HOST:PORT, and SMTP_LOGIN is user:password@HOST if it needs a login. MAIL_FROM is the sender's address, and SITE_URL is where a mail's links lead.
