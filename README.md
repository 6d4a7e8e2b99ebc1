# Good Until Next Shift

This is a web app for a news desk that has to settle quickly on how to spell a place or describe an event. Any editor can post a ruling, which takes effect at once. It lapses at its expiry unless two editors from other shifts support it, with more support than objections, and any earlier wording that still stands then returns. Reporters always see one wording for each term.

- **Wordings** shows what to write, what's about to lapse, and what would return. Its search finds a term by any old spelling, and lists under **Mentioned in** the rulings whose guidance has what was typed. For editors it searches the discussion too.
- **Each term's screen** has its forecast, its rulings and their votes, and for editors the discussion.
- **Handover** draws the next 24 hours, and lists the rulings that are waiting for your vote.
- **Changes** logs what was posted, ratified or left to lapse.
- **Check copy** marks the wrong wordings in a pasted story, says what to write, and warns of wordings that are about to change.
- **People** is where a desk chief invites people, puts them on shifts and sets the hours.

SPEC.md is the owner's brief, and NOTES.md has the rest of the rules.

## Trying it
The app is written in Stet. Build it and start the server from the project's folder, where it saves in data/:

    stet build
    ADMIN_EMAIL=chief@example.com ADMIN_PASSWORD=a-long-password SMTP=log tmp/main

Then take one ruling from posting to ratification. You'll play four people, so use **Sign out**, at the top right, to change from one to the next.

1. Open http://127.0.0.1:8080, and sign in as chief@example.com with the password a-long-password.
2. On **People**, change your own job from "Reporter" to "Day editor". Then invite these three:

   | Their name | Their email | Their job |
   |-|-|-|
   | Eve | eve@example.com | Evening editor |
   | Omar | omar@example.com | Overnight editor |
   | Rita | rita@example.com | Reporter |

3. On **Wordings**, press **Post a ruling**. Type "Capital of Ukraine" as the term, "Kyiv" as the wording and "Kiev" under "Don't write". Leave the suggested expiry, and press **Post ruling**.
4. Because of `SMTP=log`, the server has printed the three invitations instead of mailing them. Open each one's link, and set a password. After the last, press **Sign in with it**.
5. Sign in as Rita. **Wordings** shows "Kyiv" as Provisional, with "Not: Kiev". On **Check copy**, the story "Talks in Kiev ended." gets the advice "For “Kiev” (once), write Kyiv".
6. Sign in as Eve, open **Handover**, and press **Support**.
7. Sign in as Omar, open **Handover**, press **Support and ratify**, and then **Ratify**.
8. Sign in as Rita again. **Wordings** shows "Kyiv" as Ratified, so it will no longer lapse.

## What's proved, and what's only tested
`stet prove` proves these of the server:
- **The record stands.** Only an editor posts a ruling, in their own name, to expire within seven days. No ruling is reworded, extended or removed, and only a chief changes the shifts, the hours or a term's name.
- **Ratifying follows the brief.** An editor changes only their own vote, only on another shift's ruling, and only until it expires or is ratified. A vote ratifies it exactly when it then has at least two supporters, and more support than objections.
- **The right wording is sent.** Each term has the newest ruling that's ratified or unexpired. Its forecast, and what's said to return, come true unless someone posts or ratifies a ruling first. Handover's queue has exactly the unexpired rulings where neither they nor a newer one has been ratified.
- **Terms don't clash.** No term is given another's name. A post is refused if it has a wording that another term's ruling lists, or lists that ruling's wording, while that ruling could still be in force.
- **Queries keep the discussion private.** It makes no difference to the reply to any query from someone who isn't on a shift, even a search. That leaves out the two queries that only chiefs can make.

Of Check copy, it proves only that marks don't overlap, that each names a term, and that none lies within words that were found to be right. Finding the right and wrong words is only tested.

No proof says when two texts are the same, or whether a text has what was searched for. The proofs trust Stet's store and the server's clock, and say nothing of a call that panics or of how long one takes.

**Everything that the page draws and sends is only tested,** including that it asks "Ratify?". So are signing in, who may make each call, the log, the shift hours, noticing that the objections have changed, and that the reply to a change gives nothing of the discussion away. The tests compare the desk, the search and Check copy with plain models on random input. They also cover races, lost replies, crashes, earlier releases' data, and the built server at the sizes below. Run them with `stet test --thorough --scripts`, which needs Node 22.15 or later.

## Limits
**Check copy can't find these spellings:**
- It misses one that the desk has never listed or used, apart from a wording with the wrong accents. "al-Qaeda" doesn't find "al Qaeda", "al- Qaeda", or the same name with a Cyrillic а.
- It misses small letters for a form in capitals. "ISIS" doesn't find "Isis" unless that's listed too.
- It misses a word that was split only to fit the line, as "Ki-" and "ev", and a form that's wrapped after a rare dash such as "―", or has a blank line or a stray accent between its words.
- It misses one that touches a letter, as in "Kievs", "#KievNews" or "US$bn". That includes a Chinese, Japanese or Thai name within a sentence, and a Korean one with its particle.
- It misses one whose own letter or digit touches a digit, as "$US" does in "$US5".
- It misses one that's also a wording in force on another term, or part of one, even with other capitals. A dropped "Turkey" passes while "turkey" is in force.

**Check copy can mark words that are right:**
- It can't know what a word means, so listing "IS" marks the headline "MAYOR IS SAFE".
- It finds a listed spelling without its accents, so listing "Malé" marks "a male suspect".
- It marks a wording in force whose straight double quotes are curly in the story.
- A wording that was posted on the wrong term stays wrong in every story, until it's in force somewhere.

**Searching has gaps:**
- "Mentioned in" misses words that have a zero-width joiner or non-joiner where the typed ones don't, as Persian names often do.
- "Mentioned in" doesn't always follow the table's order for names that start with a symbol or are in Cyrillic.
- Going Back from a line of "Mentioned in" empties the search box.
- The search on People doesn't find a job as the table shows it, such as "Reporter" or "Day editor".

**The app trusts its chiefs and its clock:**
- It counts accounts, so a chief could invite themselves under other addresses, or step onto another shift to post and have their own shift ratify the ruling.
- A disabled editor's vote still counts, even if someone else had got into the account.
- If the server's clock is set back, a lapsed ruling is in force until it catches up, and can be ratified for good.

**Some screens can surprise you:**
- An editor who is stopped by a colleague's new ruling isn't shown its list, and can drop spellings from it by pressing again.
- "About to lapse" has no limit, and 30 wordings push the search box several screens down on a phone.
- A story in Check copy isn't sent anywhere, but it's kept on the device for that account, even after its tab is closed.
- After Back or a reload, an editor may have to copy her story back from a notice, if the count on Handover has changed.
- People shows "Invited" even if the mail relay refused the address. Only the server's log says so.

**A large desk is slower.** These times were taken by hand, with 3,000 terms:
- The page loads every term at once. If each lists ten spellings, a post takes 2 ms, Wordings and Check copy open in under 0.5 s, and checking 800 words takes 0.1 s, or up to 1 s if every term gives advice.
- With the longest lists, Check copy takes 2 to 3 s to open or to take in a new wording, and the first search of Wordings takes 2 s.
- Handover loads every open ruling. With 6,000 it opens in 0.7 s, or about 2 s if they have the longest text or are all on one term.
- The server reads every text for each search, and again every two seconds while it's in the box. With ten comments on each term, that takes 0.1 s if they have 150 characters. With the full 1,000, it takes 0.3 to 0.6 s in English, 0.8 s in Russian and up to 1.4 s in Chinese, where eight searches at once used 1.1 GB.

## Putting it online
Stet's pages are experimental. After changing a saved type, run `stet accept`.

For a hosting service, run `stet release --verify --target x86_64-linux-gnu` and then `stet deploy docker`, which adds a Dockerfile and out/backup. Ship everything in out/, and give it these settings. `stet doc DEPLOY BACKUPS` has the rest.
- HOST=0.0.0.0 serves other machines, and PORT is 8080 by default. HOSTS lists the names that people call it by, separated by commas, such as notes.example.com or a router's nas.lan or nas.fritz.box. The server refuses any other, apart from an address or a local name such as localhost.
- STET_BEHIND_PROXY=https says that a proxy in front of it handles TLS. With no proxy, as on a local network, set it to `none`. Passwords and cookies then travel unencrypted.
- DATA is the folder that it saves in, which has to be on a disk that lasts. After the first start, set DATA_THERE=1, so that it won't start empty if that disk is missing. Back it up with `out/backup --from FOLDER --to NEW_FOLDER`, and never with cp.
- ADMIN_EMAIL and ADMIN_PASSWORD add a desk chief. Use an address that's yours, since its mail can reset the password. If no chief can sign in, a new address adds another. Chiefs can demote or disable each other.
- SMTP is the mail relay's HOST:PORT, and SMTP_LOGIN is user:password@HOST if it needs a login. MAIL_FROM is the sender's address, and SITE_URL is where a mail's links lead. Nobody can be invited without these.

## Reading the code
The server is in src/, the page is in site/src/, and share/ has what both use.
- src/ruling.stet and src/voting.stet ratify a ruling, and src/history.stet says what's in force.
- src/state.stet has the saved data and its rules, and src/access.stet says who may do what.
- src/spellings.stet and src/contradictions.stet check the "Don't write" lists, and src/mentions.stet does the search for "Mentioned in".
- share/sameness.stet has the six ways in which two texts can be the same, and says which to use.
- site/src/copy_check.stet lists the steps from a story to its marks.
- src/desk.tests has the helpers for scenes, and test/built_server.py has those for scripts.

The page uses Stet's look, data table, dialogs, toasts, tabs, menus, tooltips, combobox, icons and relative times. It leaves out three parts that might seem to fit:
- Relative times aren't used for countdowns, since they call 1h 59m "1 hour", and go by the device's clock.
- The diff view is for documents and files, and a wording is a few words that are best read whole.
- Shortcuts would add little to five links and a search box.

"Mentioned in" is a plain list and not a second data table, since each line is one link, in a fixed order, with nothing to sort, filter or page.
