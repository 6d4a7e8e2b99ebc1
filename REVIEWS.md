# Reviews

## 2027-01-08, of 6a88591
I ran the built server, and its page in Chromium. I tried:
- Searches and stories in many scripts, with accents, emoji, symbols and hidden characters, and the longest names and lists.
- A visitor, a reporter and a disabled editor calling what isn't theirs, a late vote, eight posts at once, a kill and restart, and a wording that lapses during an outage.
- Double clicks, Back, reloads, and a replacement or an objection that arrives behind an open form or "Ratify?".
- 3,000 terms of ten comments with eight pages searching at once, 1,500 rulings on one term, and a story of 40,000 words.

I found nothing wrong in what's in force, in ratifying, in who sees the discussion, or in what's saved. There are three bugs, all in matching text.

### Bugs, worst first
1. **Check copy passes a wrong spelling that directly follows some emoji.**
   - Input: "Kyiv" is in force and lists "Kiev". The story is "⚡️Kiev was hit overnight.", as pasted from a social post. That emoji is U+26A1 U+FE0F.
   - Right: "Kiev" is marked, since it's a whole word. It is marked after a bare U+26A1, which looks the same.
   - Seen: no mark, and "No outdated wordings were found." It's also missed in "▶️KIEV (Reuters)", "⚠️Kiev" and "❤️Kiev".
2. **Check copy marks a wording in force that ends in a symbol, when a number follows.**
   - Input: one term has "U.S." and lists "US", and another has "US$". The story is "It cost US$5 million."
   - Right: no mark. NOTES.md says that a wording in force, written as the desk has it, is never marked except within a longer wrong one.
   - Seen: "US" is marked, with "For “US” (once), write U.S." With a space, "US$ 5 million" passes.
3. **"Mentioned in" misses a ruling whose text has a zero-width joiner or non-joiner.**
   - Input: a ruling's grounds are "The harbor master told us.", with U+200D after "harbor". An editor searches for "harbor master".
   - Right: the ruling is listed. NOTES.md says that hidden characters are ignored, and the grounds look just like what was typed.
   - Seen: no lines, though "master told" finds it. U+200C does the same, and is common in Persian names: "علیرضا" doesn't find that name written with one after "علی".

### For the owner to decide
I saw each of these, and each could hurt someone, but may be what you want.

Check copy:
- **One term's wording can excuse another's dropped one.** With "Turkey" replaced by "Türkiye", "Talks in Turkey failed" is marked, until another term has "turkey" in force. Then it passes. NOTES.md allows other capitals "unless the desk has dropped or listed exactly that form", and doesn't say on which term.
- **A listed spelling is found without its accents.** Listing "Malé" marks "a male suspect", and listing "Tô" marks "to". NOTES.md says only that "accents count".
- **A listed form that touches a letter or a digit passes,** even if it's a symbol: "%" in "5%", and "$US" in "$US5 million". So does a Chinese name within a sentence, or a Korean one with its particle. The page says that nothing was found.
- **Curly double quotes make a right wording wrong.** With `"special operation"` in force, a story's `“special operation”` is marked, though the kind of apostrophe doesn't matter.
- **README.md's two limits on capitals are real.** "Isis claimed it" passes with "ISIS" listed, and "MAYOR IS SAFE" is marked with "IS" listed.

Searching:
- **Back from a line of "Mentioned in" empties the box,** so an editor who goes through a source's rulings has to search again for each.
- **The largest desk in Chinese takes 0.8 to 1.2 s,** against the ticket's second, as README.md says. With eight pages searching it, the server held 1.1 GB, and posts weren't slowed.

Gaps that NOTES.md names:
- **Setting the server's clock back can undo a lapse for good.** A ruling that had lapsed an hour before came back when the clock went back 90 minutes, and one more vote then ratified it.
- **A chief can have their own shift ratify their ruling,** by stepping onto another shift to post it.
- **A disabled editor's support still counts.** One more supporter ratified the ruling. That matters if the account was disabled because someone else had got into it.

## 2027-01-08, of 84988f0
A second review of the same code, on the built server and in Chromium, where the first didn't look. I tried:
- Invitations that are repeated, disabled or withdrawn, password resets, two chiefs demoting each other at once, and a mail relay that's down across a restart or refuses one address.
- Two people on one browser, and an editor who is disabled or taken off their shift with the discussion on screen.
- What becomes of typing after Back, a reload or a closed tab, a lapse behind "Ratify?", and a page that's open while the server is down.
- Odd time zones and expiries, HTML in names, wordings, lists and grounds, wrapped copy, and names in other alphabets.
- A data file that's cut short or missing, two servers on one folder, and Changes and Wordings with 3,000 terms, which open in under 2 s.

I didn't try a release or a backup. I found nothing wrong in what's in force, in ratifying, in signing in or in who sees the discussion. There are six more bugs, and the last three are slight.

### Bugs, worst first
1. **Check copy passes a wrong spelling when a line breaks at its hyphen.**
   - Input: "al-Qaida" is in force and lists "al-Qaeda". The story has "close ties to al-" at the end of a line, and "Qaeda and its allies." on the next. Wrapping the sentence at 72 columns gave that.
   - Right: it's marked. It's the listed spelling, and NOTES.md says that words are matched "across any spacing but a blank line". "Gaza war" is marked when the line breaks at its space.
   - Seen: no mark, and "No outdated wordings were found."
2. **Taking the term that the form offers throws away the ruling that was typed, with no warning.**
   - Input: "Capital of Ukraine" exists. On Post a ruling, an editor types that name, a wording, guidance and grounds, and is told "That term already has a ruling. Open it to propose a replacement." She types the name again, and picks "Replace the wording for Capital of Ukraine".
   - Right: her text is carried over, quoted, or still there after Back. She did as she was told and didn't cancel, and the same form keeps her text through a reload.
   - Seen: the replacement form has none of it, there's no notice, and Back shows an empty form.
3. **A name with a Turkish ı or İ isn't the same name in capitals.**
   - Input: a term is named "Şanlıurfa", and an editor opens "ŞANLIURFA" with another wording. Or "Şanlıurfa" is in force, and another term lists "ŞANLIURFA".
   - Right: both are refused, as "IZMIR" is after "Izmir". NOTES.md says that names can't differ only in case, and that lists are compared as names are.
   - Seen: both are accepted, so one place has two terms and two wordings in force. "Diyarbakır" and "DİYARBAKIR", and "İzmir" and "izmir", also make two terms.
   - Check copy has a like fault. With "Diyarbakır" in force, it marks the dateline "DİYARBAKIR, Turkey", though a wording in force may have other capitals, and "TÜRKİYE" passes for "Türkiye".
4. **The search on People doesn't find the jobs that its table shows.**
   - Input: the table shows Rita as "Reporter" and Dana as "Day editor". A chief searches for "Reporter", "Day editor" or "editor".
   - Right: those people are listed, as Dana is for "day".
   - Seen: "No results".
5. **A blank wording is accepted, and a blank lets someone take a colleague's name.**
   - Input: an editor posts a wording that's just U+2800, the braille blank. Eve changes her name to "Omar" followed by U+2800, while Omar has an account.
   - Right: both are refused, as "Dana" followed by U+200B is. NOTES.md says that a wording has to have something visible in it, and that nobody can take another's name.
   - Seen: "Write this" is an empty box, and a card has support from "Omar" and "Omar". A wording that's just the control character U+0001 is accepted too.
6. **"Mentioned in" doesn't always put terms in the table's order.**
   - Input: terms named "@handle" and "#MeToo", or "Ирпень" and "Ізмаїл", have the same guidance, and someone searches for it.
   - Right: each pair comes in that order, as it does in the table. NOTES.md says that the lines "go by term name, as the table does".
   - Seen: each pair is the other way round.

### For the owner to decide
I saw each of these, and each could hurt someone, but may be what you want.
- **A wording that's posted on the wrong term is wrong for good.** After "Paris" was posted on "Capital of Ukraine" and lapsed, "Talks in Paris ended" was told to write "Kyiv". NOTES.md says that nobody can remove a ruling, so the only cure is to put "Paris" in force somewhere.
- **A replacement can drop a colleague's list unseen.** While Omar's form was open, Dana posted "Kyiv" again and added "Kiew" to its list. Omar was stopped once and told to check, but that screen doesn't show her list, or who posted. He pressed again, and "Kiew" left "Not:".
- **"About to lapse" has no limit, and comes above the search box.** With 30 wordings in it, the box is 1,300 pixels down on a desktop, and more than five screens down on a phone. Rulings that keep the suggested expiry arrive there together.
- **An editor's story leaves Check copy's box after Back or a reload, if the count on Handover has changed.** It's quoted whole in a notice, and has to be copied back.
- **A story outlasts its tab.** It's kept on the device, and was put back when that account next opened Check copy. The screen says only that it "isn't sent anywhere".
- **A chief isn't told that an invitation was refused.** The relay rejected the address, and People showed "Invited" as for anyone else. Only the server's log says so.
