# Good Until Next Shift

A web app for a news desk's wording decisions. An editor's ruling takes effect at once, and lapses unless two editors from other shifts ratify it.

- **Wordings** has the one wording in force for each term, what's about to lapse, and what would return. Searching for an old spelling finds the new one.
- **Handover** draws the next 24 hours, and lists the rulings that are waiting for your vote.
- **Each term's screen** has its forecast, its rulings and their votes, and for editors the discussion.
- **Changes** logs what was posted, ratified or left to lapse.
- **Check copy** marks the outdated wordings in a pasted story.
- **People** is where a desk chief invites people, puts them on shifts and sets the hours.

NOTES.md has the rules, and the questions that the brief leaves open.

## Starting it
It's written in Stet, and its tests need Node 22.15 or later.

    stet build
    ADMIN_EMAIL=you@example.com ADMIN_PASSWORD=a-long-password SMTP=log tmp/main

Sign in at http://127.0.0.1:8080 as that first desk chief. On People, put yourself on a shift, and invite two editors onto the others. `SMTP=log` prints each invitation's link instead of mailing it.

## What's proved, and what's tested
`stet prove` shows that no mutation can break these, and the store checks them again at each save:
- Only an editor posts a ruling, in their own name, with an expiry in the next seven days.
- A ruling is never reworded, extended or removed.
- No vote changes once a ruling has expired or been ratified, and an editor changes only their own.
- Only a chief changes the roster, the hours or a term's name.

It also proves these, of the functions that decide them:
- A vote is accepted exactly when the ruling is still open and the editor is from outside its author's shift. The ruling is then ratified exactly when it has at least two supporters, and more support than objections.
- Given a term's rulings in order, a reporter's entry has the wording of the newest that's ratified or unexpired. If nobody acts, that holds until the time shown, and what's said to return then does. Fetching the rulings in order is only tested.
- Only one function can read the saved discussion, and it gives nothing to someone who isn't on a shift. That each query tells it who is really asking is only tested.

Everything else is only tested, by `stet test --scripts`: all that the page shows, the queue, the log, the copy check, the shift hours, and who may call what. The tests include stale screens, races, lost replies, crashes, a comparison with a plain model of the brief, and the built server with 3,000 terms. The page loads every term at once, and hasn't been timed at that size.

## Reading the code
Start with src/ruling.stet for ratification, src/history.stet for what's in force, src/state.stet for the saved data and its rules, and src/access.stet for who may do what. The page is in site/src/. src/busy_desk.tests sets up the desk that most page tests read back.

The page uses Stet's look, data table, dialogs, toasts, tabs, menus, tooltips, combobox, icons and relative times. It leaves out three parts that might seem to fit:
- Relative times aren't used for countdowns, since they call 1h 59m "1 hour", and go by the device's clock.
- The diff view is for documents and files, and a wording is a few words that are best read whole.
- Shortcuts would add little to five links and a search box.

## Putting it online
Stet's pages are experimental. After changing a saved type, run `stet accept`.

For a hosting service, run `stet release --verify --target x86_64-linux-gnu` and then `stet deploy docker`, which adds a Dockerfile and out/backup. Ship everything in out/, and give it these settings. `stet doc DEPLOY BACKUPS` has the rest.
- HOST=0.0.0.0 serves other machines, and PORT is 8080 by default. HOSTS lists the names that people call it by, separated by commas, such as notes.example.com or a router's nas.lan or nas.fritz.box. The server refuses any other, apart from an address or a local name such as localhost.
- STET_BEHIND_PROXY=https says that a proxy in front of it handles TLS. With no proxy, as on a local network, set it to `none`. Passwords and cookies then travel unencrypted.
- DATA is the folder that it saves in, which has to be on a disk that lasts. After the first start, set DATA_THERE=1, so that it won't start empty if that disk is missing. Back it up with `out/backup --from FOLDER --to NEW_FOLDER`, and never with cp.
- ADMIN_EMAIL and ADMIN_PASSWORD add a desk chief. Use an address that's yours, since its mail can reset the password. If no chief can sign in, a new address adds another. Chiefs can demote or disable each other.
- SMTP is the mail relay's HOST:PORT, and SMTP_LOGIN is user:password@HOST if it needs a login. MAIL_FROM is the sender's address, and SITE_URL is where a mail's links lead. Nobody can be invited without these.
