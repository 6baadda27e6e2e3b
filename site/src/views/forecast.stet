// Where the visitors and the mail would end up, with the decisions that have been made so far.
import icons { Icon }
import ../move/journeys { Fate, Journey }
import ../session

const max_journeys = 6

pub view Forecast() {
  live all = journeys.between(session.comparison.old_zone, session.comparison.settled)

  // If there are too many to show, those that stay as they are can best be spared.
  live shown = if @all.size > max_journeys {
    @all.sorted_by(it => it.fate() is :stays).first_items(max_journeys).list()
  } else {
    @all
  }

  <ul class="forecast" aria-label="Where visitors and mail would go">
    for index, journey in @shown key index { <Tile journey={journey}/> }
    if @all.size > max_journeys {
      <li class="muted">"And {@all.size - max_journeys} more."</li>
    }
  </ul>
}

view Tile(journey: Journey) {
  live fate = journey.fate()

  <li class="journey {journey.traffic.name} {@fate.name}">
    <div class="who">
      if journey.traffic is :mail { <Icon name={icons.mail}/> } else { <Icon name={icons.globe}/> }
      <b>
        if journey.traffic is :mail { "@{journey.name.text()}" } else { {journey.name.text()} }
      </b>
      <span class="fate">{fate_label(@fate)}</span>
    </div>
    <div class="trip">
      <span class="from">{servers_text(journey.before)}</span>
      if @fate is not :stays {
        <span class="road" role="img" aria-label="becomes"></span>
        <span class="to">{servers_text(journey.after)}</span>
      }
    </div>
  </li>
}

table fate_label(fate: Fate) -> Str {
  :stays  => "Stays"
  :moves  => "Moves"
  :starts => "New"
  :breaks => "Breaks"
}

fn servers_text(servers: [Text]) -> Text {
  first = servers.first() else return "nowhere"
  if servers.size == 1 { first } else { "{first} +{servers.size - 1}" }
}
