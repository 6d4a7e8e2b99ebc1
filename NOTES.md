# Notes

## Rules that always hold

### Who may see and do what
- A **visitor** sees only the sign-in form. Nobody joins without an invitation.
- A **reporter** sees every term, ruling and vote, and changes none of them.
- An **editor** is anyone who is on a shift: Day, Evening or Overnight. Editors post rulings, vote on them and discuss them.
- Only editors can read the discussion, which includes the reasons for objections wherever they're shown, since it may name sources. Nobody else can learn anything of it by searching, from a line, a count or a heading.
- Grounds never show in a page's address, or to the next person who signs in on that browser.
- Only a **desk chief** invites people, puts them on shifts, sets the handover times and corrects a term's name. A chief has no extra say in a ruling, and is an editor only while on a shift.

### Wordings
- The wording in force is the newest ruling that is either ratified or still unexpired. A term never has two, and has none if all its rulings have lapsed.
- A ruling takes effect the moment it's posted, in its author's own name, with an expiry in the next seven days.
- Nobody can reword a ruling, move its expiry or remove it. Even its author can only post a replacement.
- The wording that the app says would return is the one that does return, unless someone posts or ratifies a ruling first.

### What not to write
- A ruling's "Don't write" list is part of it. Everyone sees it, nobody can change it, and it counts exactly while that ruling is in force.
- A list has at most 20 spellings of up to 160 characters, none of them twice, and never its ruling's own wording.
- A ruling is **live** if it hasn't lapsed and no newer one on its term has been ratified. A post is refused if its wording is on the list of another term's live ruling, or if its list has the wording of one. These are compared whole, as terms' names are, whatever the expiries.
- So no ruling in force lists a wording that's in force on another term, whatever lapses, returns or is ratified, and even if two editors post at once. The exception is two saved rulings that agreed as names were compared when they were posted. Both stand, and Check copy passes the wording.

### Check copy
- The story is never changed or sent anywhere.
- A wording in force, written as the desk has it, is never marked, except within a longer wrong one.
- A form is **in capitals** if it has a capital letter and no small one, as "IS", "U.S." and "G7" do. A listed spelling, an old wording or a wording in force that's in capitals never brings a mark, advice or a warning for words that have a small letter.
- That costs no other wrong form its mark. One that the story has exactly as the desk wrote it is marked wherever it would be if every form were found in any case, alone or within a longer mark.

### Searching
- Anyone who isn't on a shift searches guidance alone.
- A ruling is listed under "Mentioned in" only if one of its own texts has what was typed, and never twice.
- The table on Wordings finds a term by its name, wording, "Not:" spellings, status or kind, and never by guidance or the discussion.

### Ratifying
- A ruling is ratified when at least two editors from outside its author's shift support it, and it has more support than objections. That takes effect at once, closes the voting, and is final.
- No ruling is ratified by an editor who hadn't agreed to "Ratify?" with its current objections on their screen.
- Only a ruling's own votes count toward ratifying it.
- An editor has one vote on a ruling, and nobody else can cast it or change it.
- Nobody votes on a ruling from their own shift, for or against. Whoever was on that shift when it was posted, including its author, can't get round this by moving to another.
- A vote that arrives at or after the expiry is refused, so a lapsed ruling never comes back.
- A ratified ruling never lapses.

### Saved data
- Every term, ruling and account that's saved keeps working, even if its name now matches another's or its wording now counts as blank.

## Other rules that a user would notice
- "Newest" goes by when a ruling was posted, and not by when it was ratified.
- "A later shift" means any shift but the author's. Its editors can vote at any hour before the expiry, on duty or not.
- Desk chiefs are trusted. The app counts accounts, so a chief could invite themselves under other addresses, or step onto another shift to post.
- The server's clock is trusted. Nothing is saved at a lapse, so if the clock is set back, a lapsed ruling is in force and open to votes until it catches up.
- A vote still counts after its editor changes shift or leaves.
- Until the voting closes, an editor can change their vote or take it back, unless they've since joined the author's shift or are on none. Taking back an objection ratifies the ruling if that breaks a tie.
- An objection needs a reason. Objections never end a ruling early: only a replacement does.
- An editor who hasn't seen a ruling's latest objections is stopped once before supporting it, even if they come from someone who had objected before. So is one who hasn't seen a term's latest ruling, before replacing it.
- A vote or a taking back that turns out to decide a ruling isn't recorded unless its editor has agreed to that. They're told why, and can vote again. A taking back that ratifies nothing is never stopped.
- A ruling that has been replaced can still be ratified until it expires, and is then what returns if the newer ones lapse. Once a newer one is ratified, it leaves the Handover queue.
- Handover draws the first 50 of its queue and the first 50 tracks. Each says how many more there are, and has a button for the next 50. Changing tab starts the queue at 50 again. The counts on the tabs and in the top bar cover everything.
- Anyone on a shift can post the same wording again, which starts a new ruling with no votes.
- A provisional ruling lists under "Objected before" each editor whose newest vote on that wording and term, up to and including this ruling, is an objection on an earlier one. Editors also see the latest reason given there, and "Ratify?" says how many are listed. They stop nobody, and the rulings' lists make no difference.
- "About to lapse" means within two hours, by the server's clock. Times are shown in the reader's own zone, with the date too if they're five days off or more.
- The suggested expiry is the end of the next turn of a shift other than the author's, skipping one that ends within two hours. Shifts start at 06:00, 14:00 and 22:00 UTC until a chief changes that.
- A term can't be given a name that differs from another's only in case, spacing or the kind of quote or dash: ' ‘ ’ are one character, as are " “ ”, and as are hyphens and en and em dashes, and i, I, ı and İ are one letter. Names are shown as typed. A term is never removed or merged.
- Two terms that were saved with such names both keep working. A chief can correct either, but not to the other's very spelling. A name that isn't touched stays as it was saved.
- Any editor can comment on any ruling, even a closed one. Nothing in a discussion can be edited or removed.
- A name, a wording or a remark has to have something visible in it. In those, and in lists and guidance, the braille blank, U+2800, is a space, and a control character that isn't spacing is hidden. In a story, such a character can still part two words.
- Guidance keeps its line breaks wherever it's shown. The spaces within a line are tidied, and a line that shows nothing is dropped. Its limit of 500 characters counts what was typed.
- Wordings that look the same count as one, even if they were pasted with different spaces, hyphens or hidden characters.
- "Don't write" has a spelling on each line. Lines are tidied like wordings, and those that show nothing are dropped. Of those that look the same, taking ' and ’ as one, the first is kept. The limits count what's left. A list may have its own wording with other capitals or accents.
- The replacement form starts with the list of the ruling in force, or of the newest if none is. It then stays as the editor has it, even if another ruling takes over.
- Picking "Replace the wording for…" on Post a ruling takes the typed wording, guidance, grounds and expiry to the replacement form, and posts nothing. The typed list's lines follow the starting list, without those that it has. An expiry that was left blank becomes the suggested one. Back leads to an empty Post a ruling, and Forward to the filled form.
- A post that contradicts another term is told the spelling, as it was typed, and that term. A replacement there only clears the way once it's ratified, or the old ruling lapses. Rulings on one term may disagree, and two terms may list the same spelling.
- "Not:" has the list of the ruling in force, in order, and then the term's other wordings, newest first, leaving out any that the list has. The search, the terms that the form offers and Check copy treat them all alike, but only Check copy heeds capitals.
- The search box on Wordings also fills "Mentioned in", under the table. That has each ruling, even a lapsed or replaced one, whose guidance has what was typed, and for an editor each whose grounds, reasons for objections or comments do. A reason counts even if its objection was taken back.
- What was typed has to come as one run within one text, and may be part of a word. Capitals, accents even on no letter, hidden characters, the kind of quote or dash, and spaces at either end are ignored. Any spaces or line breaks between words count as one space.
- "Mentioned in" takes three characters, not counting what's ignored. With fewer, or with nothing to list, it has no heading.
- While it has lines, or is still waiting for the server, and the table has no rows, the line "No term matches." takes the table's place. That's so even if a filter emptied the table.
- Each of its lines has the term's name, the ruling's wording and that ruling's own status, and leads to the term's screen. They go by term name, as the table does, and within a term the newest comes first. It shows the first 50 and says how many more there are. It keeps itself up to date, and the Status and Kind filters don't apply to it.
- Check copy matches whole words, across any spacing but a blank line. A form that isn't in capitals is found in any case. Accents count, and a wording in force may have other capitals unless the desk has dropped or listed exactly that form.
- Where a form, right or wrong, starts or ends in a symbol or a punctuation mark, a digit may touch that end, as in "US$5" and "5%". A letter may not.
- A wording's other capitals may be Turkish or English, letter by letter: I may stand for i or ı, and İ for i. So "Diyarbakır" passes "DİYARBAKIR" and "DIYARBAKIR", but not "Diyarbakir" or "DİYARBAKİR".
- No emoji is part of the word beside it, not even a keycap's digit or ℹ.
- Any form, right or wrong, may run across one line break after each hyphen or dash of its own, with any spaces around the break. It gets one mark, and its advice quotes it as on one line.
- A wording in force that's in capitals lets through the same words in small letters, with no warning, unless the desk has dropped or listed that form on its term. So "NATO" that lists "Nato" passes "nato", and "NEW START" passes "new start" even if another term lists "start".
- Where wrong forms overlap, the first is marked, and of two that start together, the longer. The exception is a first one that would lose to a form in capitals if the story had those, which doesn't push out a mark that follows it. With "US AID", "aid convoy" and "convoy route" listed, "us aid convoy route" is marked on "convoy route".
- A wrong form inside a longer one that's marked gets no advice of its own, even if it's on another term.
- A wrong form that only shares some words with a wording in force is marked, as "blast site" is in "gas blast site".
- Check copy counts its marks, and gives one piece of advice for each term, by first mention and then by name. That has each wrong form as the story has it, with how often it comes, and then the wording and its guidance, or that the term has lapsed. Words that are wrong under two terms get advice from both, and one mark.
- "About to change" lists each wording in force that the story uses, even within a longer one, or is told to use, if it would change within two hours with nobody acting. It says when and what follows, soonest first and then by term name. A lapse that brings back a wording that looks the same isn't a change. Warnings aren't marked or counted.
- Everyone can change their own name, which then shows on their earlier rulings and votes too.
- Nobody can take, or be invited under, a name that another account has, even an invited or disabled one. Names are compared as terms' are. Two who already share a name can keep it and change its capitals, and every chief who is added at start-up is "Desk chief" until they choose a name.
