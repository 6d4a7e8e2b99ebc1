# Notes

## Open questions for the owner
The brief leaves these open. Each line says what the app does until you decide otherwise.

1. **Is ratification final?** Yes. It happens the moment a ruling has enough support, and voting then closes. An editor who still disagrees posts a replacement.
2. **Do votes from the author's own shift count?** No, neither support nor objections, so they're refused. That shift can still discuss the ruling or replace it.
3. **Does "a later shift" mean whoever is on duty?** No. It means an editor who belongs to another shift, at any hour before the expiry.
4. **How far off may an expiry be?** Seven days. With no limit, one editor could settle a wording for years with nobody's agreement.
5. **Can an author withdraw a ruling?** No, since the brief says that the newest unexpired one is in force. They post a replacement.
6. **Are desk chiefs trusted?** Yes. The app counts accounts, so a chief who invited themselves under two more addresses could ratify their own ruling. One who steps onto another shift to post can also have it ratified by their usual colleagues.
9. **Is a lapse final if the server's clock is set back?** No. Nothing is saved at a lapse, so the ruling is in force again until the clock catches up, and can be ratified. Keep the clock synchronized. The alternative is to save each lapse.

## Rules that always hold

### Who may see and do what
- A **visitor** sees only the sign-in form. Nobody joins without an invitation.
- A **reporter** sees every term, ruling and vote, and changes none of them.
- An **editor** is anyone who is on a shift: Day, Evening or Overnight. Editors post rulings, vote on them and discuss them.
- Only editors can read the discussion, which includes the reasons for objections wherever they're shown, since it may name sources.
- Only a **desk chief** invites people, puts them on shifts, sets the handover times and corrects a term's name. A chief has no extra say in a ruling, and is an editor only while on a shift.

### Wordings
- The wording in force is the newest ruling that is either ratified or still unexpired. A term never has two, and has none if all its rulings have lapsed.
- A ruling takes effect the moment it's posted, in its author's own name, with an expiry that's still to come.
- Nobody can reword a ruling, move its expiry or remove it.
- The wording that the app says would return is the one that does return, unless someone posts or ratifies a ruling first.

### Ratifying
- A ruling is ratified when at least two editors from outside its author's shift support it, and it has more support than objections.
- No ruling is ratified by an editor who hadn't agreed to "Ratify?" with its current objections on their screen.
- Only a ruling's own votes count toward ratifying it.
- An editor has one vote on a ruling, and nobody else can cast it or change it.
- Nobody votes on a ruling from their own shift. Whoever was on that shift when it was posted, including its author, can't get round this by moving to another.
- A vote that arrives at or after the expiry is refused, so a lapsed ruling never comes back.
- A ratified ruling never lapses.

## Other rules that a user would notice
- "Newest" goes by when a ruling was posted, and not by when it was ratified.
- A vote still counts after its editor changes shift or leaves.
- Until the voting closes, an editor can change their vote or take it back, unless they've since joined the author's shift or are on none. Taking back an objection ratifies the ruling if that breaks a tie.
- An objection needs a reason. Objections never end a ruling early: only a replacement does.
- An editor who hasn't seen a ruling's latest objections is stopped once before supporting it, even if they come from someone who had objected before. So is one who hasn't seen a term's latest ruling, before replacing it.
- A vote or a taking back that turns out to decide a ruling isn't recorded unless its editor has agreed to that. They're told why, and can vote again. A taking back that ratifies nothing is never stopped.
- A ruling that has been replaced can still be ratified until it expires, and is then what returns if the newer ones lapse. Once a newer one is ratified, it leaves the Handover queue.
- Handover draws the first 50 of its queue and the first 50 tracks. Each says how many more there are, and has a button for the next 50. Changing tab starts the queue at 50 again. The counts on the tabs and in the top bar cover everything.
- Anyone on a shift can post the same wording again, which starts a new ruling with no votes.
- A provisional ruling lists under "Objected before" each editor whose newest vote on that wording and term, up to and including this ruling, is an objection on an earlier one. Editors also see the latest reason given there, and "Ratify?" says how many are listed. They stop nobody.
- "About to lapse" means within two hours, by the server's clock. Times are shown in the reader's own zone, with the date too if they're five days off or more.
- The suggested expiry is the end of the next turn of a shift other than the author's, skipping one that ends within two hours. Shifts start at 06:00, 14:00 and 22:00 UTC until a chief changes that.
- A term can't be given a name that differs from another's only in case, spacing or the kind of quote or dash: ' ‘ ’ are one character, as are " “ ”, and as are hyphens and en and em dashes. Names are shown as typed. A term is never removed or merged.
- Two terms that were saved with such names both keep working. A chief can correct either, but not to the other's very spelling.
- Any editor can comment on any ruling, even a closed one. Nothing in a discussion can be edited or removed.
- A name, a wording or a remark has to have something visible in it.
- Guidance keeps its line breaks wherever it's shown. The spaces within a line are tidied, and a line that shows nothing is dropped. Its limit of 500 characters counts what was typed.
- Wordings that look the same count as one, even if they were pasted with different spaces, hyphens or hidden characters.
- Check copy matches whole words, across any spacing but a blank line. Accents count, and capitals count only if the desk has dropped exactly that form.
- Everyone can change their own name, which then shows on their earlier rulings and votes too.
- Nobody can take, or be invited under, a name that another account has, even an invited or disabled one. Names are compared as terms' are. Two who already share a name can keep it and change its capitals, and every chief who is added at start-up is "Desk chief" until they choose a name.
