# Reviews

## 2027-01-08, of 6a88591
I ran the built server, and its page in Chromium. I tried:
- Searches and stories in many scripts, with accents, emoji, symbols and hidden characters, and the longest names and lists.
- A visitor, a reporter and a disabled editor calling what isn't theirs, a late vote, eight posts at once, a kill and restart, and a wording that lapses during an outage.
- Double clicks, Back, reloads, and a replacement or an objection that arrives behind an open form or "Ratify?".
- 3,000 terms of ten comments with eight pages searching at once, 1,500 rulings on one term, and a story of 40,000 words.

I found nothing wrong in what's in force, in ratifying, in who sees the discussion, or in what's saved. There are three bugs, all in matching text.

### Bugs, worst first
1. **Check copy passes a wrong spelling that directly follows some emoji.**
   - Input: "Kyiv" is in force and lists "Kiev". The story is "⚡️Kiev was hit overnight.", as pasted from a social post. That emoji is U+26A1 U+FE0F.
   - Right: "Kiev" is marked, since it's a whole word. It is marked after a bare U+26A1, which looks the same.
   - Seen: no mark, and "No outdated wordings were found." It's also missed in "▶️KIEV (Reuters)", "⚠️Kiev" and "❤️Kiev".
2. **Check copy marks a wording in force that ends in a symbol, when a number follows.**
   - Input: one term has "U.S." and lists "US", and another has "US$". The story is "It cost US$5 million."
   - Right: no mark. NOTES.md says that a wording in force, written as the desk has it, is never marked except within a longer wrong one.
   - Seen: "US" is marked, with "For “US” (once), write U.S." With a space, "US$ 5 million" passes.
3. **"Mentioned in" misses a ruling whose text has a zero-width joiner or non-joiner.**
   - Input: a ruling's grounds are "The harbor master told us.", with U+200D after "harbor". An editor searches for "harbor master".
   - Right: the ruling is listed. NOTES.md says that hidden characters are ignored, and the grounds look just like what was typed.
   - Seen: no lines, though "master told" finds it. U+200C does the same, and is common in Persian names: "علیرضا" doesn't find that name written with one after "علی".

### For the owner to decide
I saw each of these, and each could hurt someone, but may be what you want.

Check copy:
- **One term's wording can excuse another's dropped one.** With "Turkey" replaced by "Türkiye", "Talks in Turkey failed" is marked, until another term has "turkey" in force. Then it passes. NOTES.md allows other capitals "unless the desk has dropped or listed exactly that form", and doesn't say on which term.
- **A listed spelling is found without its accents.** Listing "Malé" marks "a male suspect", and listing "Tô" marks "to". NOTES.md says only that "accents count".
- **A listed form that touches a letter or a digit passes,** even if it's a symbol: "%" in "5%", and "$US" in "$US5 million". So does a Chinese name within a sentence, or a Korean one with its particle. The page says that nothing was found.
- **Curly double quotes make a right wording wrong.** With `"special operation"` in force, a story's `“special operation”` is marked, though the kind of apostrophe doesn't matter.
- **README.md's two limits on capitals are real.** "Isis claimed it" passes with "ISIS" listed, and "MAYOR IS SAFE" is marked with "IS" listed.

Searching:
- **Back from a line of "Mentioned in" empties the box,** so an editor who goes through a source's rulings has to search again for each.
- **The largest desk in Chinese takes 0.8 to 1.2 s,** against the ticket's second, as README.md says. With eight pages searching it, the server held 1.1 GB, and posts weren't slowed.

Gaps that NOTES.md names:
- **Setting the server's clock back can undo a lapse for good.** A ruling that had lapsed an hour before came back when the clock went back 90 minutes, and one more vote then ratified it.
- **A chief can have their own shift ratify their ruling,** by stepping onto another shift to post it.
- **A disabled editor's support still counts.** One more supporter ratified the ruling. That matters if the account was disabled because someone else had got into it.
