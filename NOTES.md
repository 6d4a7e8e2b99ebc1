# Notes

## Open questions for the owner
The brief leaves these open. Each line says what the app does until you decide otherwise.

1. **Is ratification final?** Yes. It happens the moment a ruling has enough support, and voting then closes. An editor who still disagrees posts a replacement.
2. **Do votes from the author's own shift count?** No, neither support nor objections, so they're refused. That shift can still discuss the ruling or replace it.
3. **Does "a later shift" mean whoever is on duty?** No. It means an editor who belongs to another shift, at any hour before the expiry.
4. **How far off may an expiry be?** Seven days. With no limit, one editor could settle a wording for years with nobody's agreement.
5. **Can an author withdraw a ruling?** No, since the brief says that the newest unexpired one is in force. They post a replacement.

## Rules that always hold

### Who may see and do what
- A **visitor** sees only the sign-in form. Nobody joins without an invitation.
- A **reporter** sees every term, ruling and vote, and changes none of them.
- An **editor** is anyone who is on a shift: Day, Evening or Overnight. Editors post rulings, vote on them and discuss them.
- Only editors can read the discussion, which includes the reasons for objections, since it may name sources.
- Only a **desk chief** invites people, puts them on shifts, sets the handover times and corrects a term's name. A chief has no extra say in a ruling, and is an editor only while on a shift.

### Wordings
- The wording in force is the newest ruling that is either ratified or still unexpired. A term never has two, and has none if all its rulings have lapsed.
- A ruling takes effect the moment it's posted, in its author's own name, with an expiry that's still to come.
- Nobody can reword a ruling, move its expiry or remove it.
- The wording that the app says would return is the one that does return, unless someone posts or ratifies a ruling first.

### Ratifying
- A ruling is ratified when at least two editors from outside its author's shift support it, and it has more support than objections.
- An editor has one vote on a ruling, and nobody else can cast it or change it.
- Nobody votes on a ruling from their own shift. Whoever was on that shift when it was posted, including its author, can't get round this by moving to another.
- A vote that arrives at or after the expiry is refused, so a lapsed ruling never comes back.
- A ratified ruling never lapses.

## Other rules that a user would notice
- "Newest" goes by when a ruling was posted, and not by when it was ratified.
- A vote still counts after its editor changes shift or leaves.
