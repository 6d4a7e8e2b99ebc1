# Notes

## Rules that always hold

### Who may see and do what
- A **visitor** sees only the sign-in form. Nobody joins without an invitation.
- A **reporter** sees every term, ruling and vote, and changes none of them.
- An **editor** is anyone who is on a shift: Day, Evening or Overnight. Editors post rulings, vote on them and discuss them.
- Only a **desk chief** invites people, puts them on shifts, sets the handover times and corrects a term's name. A chief has no extra say in a ruling, and is an editor only while on a shift.
- Only editors can read the discussion, which is the grounds, the comments and the reasons for objections, wherever they're shown, since it may name sources. Anyone else searches guidance alone, and can learn nothing of it from a line, a count or a heading.
- Grounds never show in a page's address, or to the next person who signs in on that browser.

### Wordings
- The wording in force is the newest ruling that is either ratified or still unexpired. A term never has two, and has none if all its rulings have lapsed.
- A ruling takes effect the moment it's posted, in its author's own name, with an expiry in the next seven days.
- Nobody can reword a ruling, move its expiry or remove it. Even its author can only post a replacement.
- The wording that the app says would return is the one that does return, unless someone posts or ratifies a ruling first.

### Ratifying
- A ruling is ratified when at least two editors from outside its author's shift support it, and it has more support than objections. Only its own votes count. That takes effect at once, closes the voting, and is final, so it never lapses.
- No ruling is ratified by an editor who hadn't agreed to "Ratify?" with its current objections on their screen.
- An editor has one vote on a ruling, and nobody else can cast it or change it.
- Nobody votes on a ruling from their own shift, for or against. Whoever was on that shift when it was posted, including its author, can't get round this by moving to another.
- A vote that arrives at or after the expiry is refused, so a lapsed ruling never comes back.

### What not to write
- A ruling's "Don't write" list is part of it. Everyone sees it, nobody can change it, and it counts exactly while that ruling is in force.
- A list has at most 20 spellings of up to 160 characters, none of them twice, and never its ruling's own wording.
- A ruling is **live** if it hasn't lapsed and no newer one on its term has been ratified. A post is refused if its wording is on the list of another term's live ruling, or if its list has the wording of one. These are compared whole, as names are, whatever the expiries.
- So no ruling in force lists a wording that's in force on another term, whatever lapses, returns or is ratified, and even if two editors post at once. The exception is two saved rulings that agreed as names were compared when they were posted. Both stand, and Check copy passes the wording.

### Check copy
- The story is never changed or sent anywhere.
- A wording in force, written as the desk has it, is never marked, except within a longer wrong one.
- A term's **forms** are its wording in force, its old wordings and its listed spellings. One that's **in capitals**, with a capital letter and no small one as in "IS", "U.S." and "G7", never brings a mark, advice or a warning for words that have a small letter.
- That costs no other wrong form its mark. One that the story has exactly as the desk wrote it is marked wherever it would be if every form were found in any case, alone or within a longer mark.

### Searching
- A ruling is listed under "Mentioned in" only if one of its own texts has what was typed, and never twice.
- The table on Wordings finds a term by its name, wording, "Not:" spellings, status or kind, and never by guidance or the discussion.

### Saved data
- Every term, ruling and account that's saved keeps working, even if its name now matches another's or its wording now counts as blank.

## Other rules that a user would notice

### Text and names
- **Blanks.** A name, a wording or a remark has to show something, and a line of guidance or of a list that shows nothing is dropped. The braille blank, U+2800, is a space, and any control character that isn't spacing is hidden, though in a story it can part two words.
- **Tidying.** The spaces in a wording, and in each line of guidance or of a list, are tidied. Guidance keeps its line breaks wherever it's shown. Its 500 characters count what was typed, and a list's limits count what's left.
- **Wordings** that look the same count as one, whatever spaces, hyphens or hidden characters they were pasted with. A list also takes ' and ’ as one, and keeps the first of each spelling. It may have its own wording with other capitals or accents.
- **Names** are the same if they differ only in case, spacing or the kind of quote or dash. So ' ‘ ’ are one character, as are " “ ”, and hyphens and en and em dashes, and i, I, ı and İ. No term can be given another's name, and nobody can take or be invited under another account's, even an invited or disabled one's. Names are shown as typed, and a term is never removed or merged.
- **Names that were saved alike** stay as they are until they're touched. A chief can correct either of two such terms, but not to the other's very spelling, and two such people can change their capitals. Every chief who is added at start-up is "Desk chief" until they choose a name.
- Everyone can change their own name, which then shows on their earlier rulings and votes too.

### Posting
- "Newest" goes by when a ruling was posted. Any editor can post the same wording again, which starts a new ruling with no votes.
- The suggested expiry is the end of the next turn of a shift other than the author's, skipping one that ends within two hours. Shifts start at 06:00, 14:00 and 22:00 UTC until a chief changes that.
- Post a ruling offers the first eight terms whose name, wording or "Not:" spellings have what was typed as the term, whatever its capitals.
- Picking an offer takes the typed wording, guidance, grounds and expiry to the replacement form, and posts nothing. The typed list's new lines follow the starting list, and a blank expiry becomes the suggested one. Back leads to an empty Post a ruling, and Forward to the filled form.
- The replacement form starts with the list of the ruling in force, or of the newest if none is, and keeps it even if another ruling takes over. An editor who hasn't seen the term's latest ruling is stopped once.
- A post that contradicts another term is told that term, and the spelling as it was typed. Rulings on one term may disagree, and two terms may list the same spelling.

### Voting and discussing
- "A later shift" means any shift but the author's. Its editors can vote at any hour, on duty or not, and a vote still counts after its editor changes shift or leaves.
- Until the voting closes, an editor can change their vote or take it back, unless they've since joined the author's shift or are on none. Taking back an objection ratifies the ruling if that breaks a tie.
- An objection needs a reason. Objections never end a ruling early: only a replacement does.
- An editor who hasn't seen the latest objections is stopped once before supporting, even if they come from someone who had objected before. A vote or a taking back that turns out to decide a ruling isn't recorded unless its editor has agreed to that. They're told why, and can vote again. No other taking back is stopped.
- A ruling that has been replaced can still be ratified until it expires, and is then what returns if the newer ones lapse.
- A provisional ruling lists under "Objected before" each editor whose newest vote on that wording and term, up to and including this ruling, is an objection on an earlier one, whatever its list was. Editors also see the latest reason given there, and "Ratify?" says how many are listed. They stop nobody.
- Any editor can comment on any ruling, even a closed one. Nothing in a discussion can be edited or removed.

### Wordings and Handover
- "About to lapse" means within two hours, by the server's clock. Times are shown in the reader's own zone, with the date too if they're five days off or more.
- "Not:" has the list of the ruling in force, in order, and then the term's other wordings, newest first, leaving out any that the list has. The search, the form's offers and Check copy treat both kinds alike.
- Handover draws 50 of its queue and 50 tracks at a time, and says how many more there are. Changing tab starts the queue at 50 again. The counts on the tabs and in the top bar cover everything.

### Searching
- "Mentioned in" covers every ruling, even a lapsed or replaced one, and a reason counts even if its objection was taken back. It keeps itself up to date, and ignores the Status and Kind filters.
- What was typed has to come as one run within one text, and may be part of a word. Capitals, accents even on no letter, hidden characters, the kind of quote or dash, and spaces at either end are ignored, and any spacing between words is one space. It takes three characters, not counting what's ignored.
- Each line has the term's name, the ruling's wording and that ruling's own status, and leads to the term's screen. They go by term name, as the table does, and then newest first. The first 50 are shown, and the rest are counted.
- With no lines, it has no heading. While it has lines or is waiting for the server, "No term matches." takes the place of an empty table, even one that a filter emptied.

### Check copy
- **Words.** A form is found as whole words. No emoji is part of the word beside it, not even a keycap's digit or ℹ. A digit may touch an end that's a symbol or a punctuation mark, as in "US$5" and "5%".
- **Line breaks.** A form, right or wrong, may run across any spacing between its words but a blank line, and across one line break, with any spaces around it, after each hyphen or dash of its own. It gets one mark, and its advice quotes it as on one line.
- **Capitals.** A form that isn't in capitals is found in any case. A wording in force needs its accents, but may have other capitals unless its own term has dropped or listed exactly that form. So "NATO" that lists "Nato" passes "nato", and "NEW START" passes "new start" even if another term lists "start". Letter by letter, I may stand for i or ı, and İ for i, so "Diyarbakır" passes "DİYARBAKIR" and "DIYARBAKIR", but not "Diyarbakir" or "DİYARBAKİR".
- **Overlaps.** A wrong form that only shares some words with a wording in force is marked, as "blast site" is in "gas blast site". Of wrong forms that overlap, the first is marked, and of two that start together, the longer. But a first one that would lose to a form in capitals, if the story had those, doesn't push out a later mark: with "US AID", "aid convoy" and "convoy route" listed, "us aid convoy route" is marked on "convoy route".
- **Advice.** The marks are counted, and each term gets one piece of advice, by first mark and then by name. That has each wrong form as the story has it, with how often it comes, and then the wording and its guidance, or that the term has lapsed. Words that are wrong under two terms get one mark, and advice from both. A form inside a longer mark gets none, even if it's on another term.
- **Warnings.** "About to change" lists each wording in force that the story uses, even within a longer one, or is told to use, if it would come to look different within two hours with nobody acting. It says when and what follows, soonest first and then by term name. Warnings aren't marked or counted.
