// A ruling, with where it stands and who has voted on it.
import locale
import widgets/relative_time { RelativeTime }
import ../../src/cards { Byline, Card, EarlierObjector }
import ./parts { Countdown, GuidanceLines, ShiftBadge, StatusBadge, day_and_time, what_follows }
import ./remarks { Discussion }
import ./vote_buttons { VoteButtons }

pub view RulingCard(card: Card) {
  <article
    class="card ruling"
    tabindex="-1"
    class.in-force={card.standing is :in_force(_)}
    class.over={card.standing is :over}
  >
    <div class="row">
      <h3 class="wording">{card.wording}</h3>
      <StatusBadge status={card.status}/>
      <span class="outcome"><Outcome card={card}/></span>
    </div>
    <p class="muted">
      <Name person={card.author}/>
      " posted this "
      <RelativeTime at={card.posted_at} is_past={true}/>
    </p>
    if not card.guidance.is_empty() { <p><GuidanceLines guidance={card.guidance}/></p> }
    if not card.dont_write.is_empty() {
      <p class="dont-write">
        <span class="muted">"Don't write: "</span>{card.dont_write.join(" · ")}
      </p>
    }
    <p class="standing">{describe_standing(card)}</p>
    <Votes card={card}/>
    if card.my_vote is some(vote) { <VoteButtons card={card} vote={vote}/> }
    if card.is_for_editor { <Discussion card={card}/> }
  </article>
}

view Outcome(card: Card) {
  if card.status is :provisional {
    <Countdown deadline={card.deadline}/>
    " · {day_and_time(card.deadline.at)}"
  } else {
    {locale.date_time(card.ratified_at else card.deadline.at)}
  }
}

fn describe_standing(card: Card) -> Text {
  match card.standing {
    :in_force(none) => "In force."
    :in_force(some(lapse)) => "In force. If it lapses, {what_follows(lapse.returning)}."
    :returns(at) => "Returns {day_and_time(at)}, unless a newer ruling is ratified."
    :covered => "A newer ruling outlasts this one, which can only return if it's ratified."
    :over if card.status is :lapsed => "It wasn't ratified in time."
    :over => "Replaced for good, since a newer ruling has been ratified."
  }
}

view Votes(card: Card) {
  <dl class="votes">
    <Voters label="Support" people={card.supporters}/>
    <Voters label="Object" people={card.objectors}/>
    <ObjectedBefore objectors={card.objected_before}/>
    if card.status is :provisional {
      <dt>"To ratify"</dt>
      <dd>
        <span class="pips" aria-hidden="true">
          for i in 0..card.supporters.size + card.support_needed {
            <i class.filled={i < card.supporters.size}></i>
          }
        </span>
        <span class="needed">
          "{card.support_needed} more from outside the {card.author.shift.label} shift"
        </span>
      </dd>
    }
  </dl>
}

view Voters(label: Str, people: List<Byline>) {
  if people.is_empty() { return }
  <dt>{label}</dt>
  <dd>
    for i, person in people key i { <Name person={person}/> }
  </dd>
}

view ObjectedBefore(objectors: List<EarlierObjector>) {
  if objectors.is_empty() { return }
  <dt>"Objected before"</dt>
  <dd class="objected-before">
    for i, objector in objectors key i {
      <Name person={objector.person}/>
      if objector.reason is some(reason) { <p class="reason">{reason}</p> }
    }
  </dd>
}

view Name(person: Byline) {
  <span class="name">"{person.name} " <ShiftBadge shift={person.shift}/></span>
}
