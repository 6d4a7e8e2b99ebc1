# Good Until Next Shift

A web app for a news desk's wording decisions. An editor's ruling takes effect at once, and lapses unless two editors from other shifts ratify it.

- **Wordings** has the one wording in force for each term, what's about to lapse, and what would return. Searching for an old spelling, or one that the ruling says not to write, finds the right one. Under the table, **Mentioned in** lists the rulings whose guidance has what was typed, and for editors those whose grounds, objections or comments do.
- **Handover** draws the next 24 hours, and lists the rulings that are waiting for your vote.
- **Each term's screen** has its forecast, its rulings and their votes, who objected to a wording before, and for editors the discussion.
- **Changes** logs what was posted, ratified or left to lapse.
- **Check copy** marks the wrong wordings in a pasted story, gives advice for each term, and warns of wordings that are about to change.
- **People** is where a desk chief invites people, puts them on shifts and sets the hours.

Check copy finds a form that's in capitals, such as "IS", only where the story has it in capitals too, so it leaves "is" alone. It can't know what a word means, so a headline such as "MAYOR IS SAFE" is still marked.

It has limits, and **can't find these spellings:**
- One that the desk has never listed or used, apart from a wording with the wrong accents. "al-Qaeda" doesn't find "al Qaeda", "al- Qaeda", or the same name with a Cyrillic а.
- Small letters for a form in capitals. "ISIS" doesn't find "Isis" unless that's listed too.
- A word that was split only to fit the line, as "Ki-" and "ev", or a form that has a blank line in it, or a stray accent between its words.
- One that touches a letter, as in "Kievs", "#KievNews" or "US$bn". That includes a Chinese, Japanese or Thai name within a sentence, and a Korean one with its particle.
- One whose own letter or digit touches a digit, as "$US" does in "$US5".
- One that's also a wording in force on another term, or part of one, even with other capitals. A dropped "Turkey" passes while "turkey" is in force.

NOTES.md has the rules.

## Starting it
It's written in Stet, and its tests need Node 22.15 or later.

    stet build
    ADMIN_EMAIL=you@example.com ADMIN_PASSWORD=a-long-password SMTP=log tmp/main

Sign in at http://127.0.0.1:8080 as that first desk chief. On People, put yourself on a shift, and invite two editors onto the others. `SMTP=log` prints each invitation's link instead of mailing it.

## What's proved, and what's tested
`stet prove` shows that no change to the saved data can break these, and the store checks them again at each save:
- Only an editor posts a ruling, in their own name, with an expiry in the next seven days.
- A ruling is never reworded, extended or removed, and its "Don't write" list never changes.
- A new ruling doesn't contradict a ruling on another term that could still be in force. That is, neither one's list has the other's wording.
- No vote changes once a ruling has expired or been ratified, and an editor changes only their own.
- Only a chief changes who is on a shift, the hours or a term's name.
- No term or account is given a name that another has, except that a new account may be "Desk chief", for the chiefs who are added at start-up.

It also proves what the server accepts, of text that isn't blank or too long:
- A post is accepted exactly when it's from an editor, its expiry is in range, its list is within the limits and hasn't its own wording, it contradicts no other term, and its term is new or they've seen that term's latest ruling. It then becomes the term's newest ruling.
- No ruling in force lists a wording that's in force on another term. That's true of a new desk and of one from before lists, and stays true after any post, any vote and any passing of time. It isn't proved of lists that an earlier release saved, which may differ from a wording only by a Turkish i, a braille blank or a control character.
- An editor can vote, or take a vote back, exactly when the ruling is still open and they're from outside its author's shift, with two exceptions. Support is refused if the objections have changed since they looked. So is anything that would ratify the ruling, unless they've agreed to that on the current objections. Noticing that the objections have changed, and that the page asks "Ratify?" before it sends an agreement, are only tested.
- The vote is saved as it was cast. The ruling is then ratified exactly when its own votes have at least two supporters, and more support than objections. An objection never ratifies it.

And it proves what the server sends, starting from the saved rows. Whatever is about the future holds if nobody posts or ratifies a ruling first.
- **A term's rulings** are fetched whole and in order. That rests on their being numbered with no gap, which the store checks at each save, and when a release first starts on saved data.
- **Wordings** has one entry for each term, with the wording, status and guidance of the newest ruling that's ratified or unexpired. It holds until the time given, and what's said to return then does.
- **"Not:"** has the list of the ruling in force, in order, and then just the term's other wordings. Nothing comes twice, and nothing looks like the one in force.
- **A wording's next change,** which Check copy warns of, is the first time that it would look different, with what follows then.
- **Mentioned in** lists a ruling only if its own guidance has what was typed or, for an editor, its own discussion does, and never twice. Each line has that ruling's term, wording and status. Every such ruling is listed, unless there are 50 lines and there are said to be more. The three characters that it takes, the order of the lines and the number of the rest are only tested.
- **A term's forecast** is right at every instant, in wording and status.
- **A ruling's card** has its own list, and is right about whether it's in force. One that's said to return does so at that time and no sooner, and one that isn't never does. A vote is offered to exactly those who may cast it.
- **Who objected before** is found exactly: each editor whose newest vote on that wording, up to and including this ruling, is an objection on an earlier one. Putting their names and reasons on the card is only tested.
- **The replacement form** works out the wording that does return when the replacement lapses.
- **Handover's queue** has exactly the rulings that haven't expired, where neither they nor a newer one has been ratified, soonest first. Each is marked as waiting for exactly the editors who may vote on it and haven't.
- **Handover's timeline** has a track for each of those rulings' terms. The bars that the page cuts a track into leave no gap, and each is right for all of its length.
- **The discussion** makes no difference to anything that someone who isn't on a shift can look up, even by searching. That includes the reasons under "Objected before". The proof covers the nine queries in src/privacy.stet, which are all but the chiefs' two. That the reply to a change gives nothing away is only tested, and nothing checks timing.

Of Check copy's marks, it proves only that they don't overlap, that each names a term, and that none lies within words that were found to be right. It doesn't prove that a wrong wording is marked, or that one in force is left alone.

**No proof covers how text is read or compared.** Tidying what was typed, splitting a list into spellings, and telling whether two names or wordings are the same, or whether a text has what was searched for, are only tested. So a search can still miss a ruling, and Check copy a wrong word. Check copy's known limits are above, and a search misses words that have a zero-width joiner or non-joiner where the typed ones don't.

These proofs take the store's word for how it finds and orders rows, and take the server's clock as right: if it's set back, a lapsed ruling comes back, and can be ratified. They say nothing of a call that panics, and they stop before what the page draws.

Everything else is only tested, by `stet test --scripts`: all that the page draws and sends, what a refusal says, that grounds, reasons and comments are saved under their ruling, the minutes in a countdown, a card's guidance, names and tallies, which vote is called the deciding one, the count in the top bar, that Handover lists nothing twice, the order of tracks and of a term's other wordings, the log, what the table's search finds, Check copy's advice and which warnings it shows, the shift hours, and who may call what.
- src/model.tests plays random days with two terms, their lists, a changing roster and restarts. After each step it compares the entries, forecasts, cards, queue, tracks and log with a plain model of the brief.
- src/ratifying.tests has colleagues vote at random while an editor's screen keeps up or falls behind, and checks what she was shown whenever she ratifies.
- src/access.tests varies grounds, objections and comments, and compares every reply to a reporter, two former editors and a visitor.
- src/mentions_model.tests draws desks whose texts have any mix of capitals, accents and spacing, and checks an editor's and a reporter's searches against a plain model.
- site/src/copy_check.tests builds wordings from odd characters, and checks that one in force is never marked when it has a space on each side.
- site/src/capitals_model.tests draws desks and stories in any mix of cases, and checks the marks, advice and warnings against a plain model.
- site/src/wrapping_model.tests draws hyphenated forms and stories that are wrapped anywhere, and checks the marks against a plain model. site/src/word_edges.tests tries every emoji, and each sort of neighbor, beside a form.
- src/texts.tests tries every letter's capitals in a name, and the spaces, control characters and hidden characters up to U+FFFF in names, wordings and lists.
- src/typed_ruling.tests types at random on Post a ruling, picks a term that's offered, and reads the replacement form back. It also looks for the grounds after someone else signs in.
- Other tests cover stale screens, races, lost replies, crashes, clock changes, and the built server with 3,000 terms that have the longest lists, with 3,000 rulings on one, with 30,000 of the longest comments, and on earlier releases' data that has names in common and blank wordings.

The page loads every term at once. With 3,000 that list ten spellings each, timed by hand, a post takes 2 ms, Wordings and Check copy open in under 0.5 s, and checking 800 words takes 0.1 s. That becomes 1 s if all 3,000 terms give advice. With the longest lists, Check copy takes 2 s to open or to take in a new wording, or 3 s if they're all in capitals, and the first search of Wordings takes 2 s. Handover loads every open ruling and draws 50 at a time. With 6,000 it opens in 0.7 s, or about 2 s if they have the longest text or are all on one term, and leaving takes 0.3 s.

The server reads every text for each search, and again every two seconds while it's in the box. With 3,000 terms of ten comments each, that takes 0.1 s if a comment has 150 characters. If they all have the full 1,000, it takes 0.3 to 0.6 s in English, 0.8 s in Russian and 1.0 to 1.1 s in Chinese.

## Reading the code
Start with src/ruling.stet and src/voting.stet for ratification, src/history.stet for what's in force, src/spellings.stet and src/contradictions.stet for the lists, src/mentions.stet and src/phrases.stet for "Mentioned in", src/state.stet for the saved data and its rules, and src/access.stet for who may do what. The page is in site/src/, and share/outlook.stet has its readings of a forecast. share/sameness.stet says when two texts are the same. src/busy_desk.tests sets up the desk that most page tests read back.

The page uses Stet's look, data table, dialogs, toasts, tabs, menus, tooltips, combobox, icons and relative times. It leaves out three parts that might seem to fit:
- Relative times aren't used for countdowns, since they call 1h 59m "1 hour", and go by the device's clock.
- The diff view is for documents and files, and a wording is a few words that are best read whole.
- Shortcuts would add little to five links and a search box.

"Mentioned in" is a plain list and not a second data table, since each line is one link, in a fixed order, with nothing to sort, filter or page.

## Putting it online
Stet's pages are experimental. After changing a saved type, run `stet accept`.

For a hosting service, run `stet release --verify --target x86_64-linux-gnu` and then `stet deploy docker`, which adds a Dockerfile and out/backup. Ship everything in out/, and give it these settings. `stet doc DEPLOY BACKUPS` has the rest.
- HOST=0.0.0.0 serves other machines, and PORT is 8080 by default. HOSTS lists the names that people call it by, separated by commas, such as notes.example.com or a router's nas.lan or nas.fritz.box. The server refuses any other, apart from an address or a local name such as localhost.
- STET_BEHIND_PROXY=https says that a proxy in front of it handles TLS. With no proxy, as on a local network, set it to `none`. Passwords and cookies then travel unencrypted.
- DATA is the folder that it saves in, which has to be on a disk that lasts. After the first start, set DATA_THERE=1, so that it won't start empty if that disk is missing. Back it up with `out/backup --from FOLDER --to NEW_FOLDER`, and never with cp.
- ADMIN_EMAIL and ADMIN_PASSWORD add a desk chief. Use an address that's yours, since its mail can reset the password. If no chief can sign in, a new address adds another. Chiefs can demote or disable each other.
- SMTP is the mail relay's HOST:PORT, and SMTP_LOGIN is user:password@HOST if it needs a login. MAIL_FROM is the sender's address, and SITE_URL is where a mail's links lead. Nobody can be invited without these.
