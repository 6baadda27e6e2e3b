// One host's answer to a question, drawn as the steps that lead to it.
import icons { Icon }
import ../dns/answer { Outcome, ask }
import ../dns/name { Name }
import ../dns/record { Topic, Value }
import ../dns/zone { Zone }
import ../job { Side }
import ../wording

// The old answer beside a newer one, each with the values that the other lacks picked out.
pub view Comparison(from: Zone, to: Zone, name: Name, topic: Topic, to_label: Str = "New host") {
  <div class="comparison">
    <Route side={:leaving} label="Old host" zone={from} other={to} name={name} topic={topic}/>
    <Icon name={icons.arrow_right}/>
    <Route side={:arriving} label={to_label} zone={to} other={from} name={name} topic={topic}/>
  </div>
}

view Route(side: Side, label: Str, zone: Zone, other: Zone, name: Name, topic: Topic) {
  live found = ask(zone, name, topic)
  live others = answer.outcome_of(other, name, topic)

  <div class="route side-{side.name}">
    <small class="label">{label}</small>
    <ol>
      for index, step in @found.route.names key index {
        if index > 0 {
          <li class="step">"alias of " <code>{step.text()}</code></li>
        }
        if wildcard_for(zone, step) is some(wildcard) {
          <li class="step">"by wildcard " <code>{wildcard.text()}</code></li>
        }
      }
      match @found.outcome {
        :found(values) => <Values values={values} others={@others}/>
        :delegated(_, values) => {
          <li class="step">"handed to other name servers"</li>
          <Values values={values} others={@others}/>
        }
        :outside(_) => <li class="end">"answered outside the domain"</li>
        :nothing => <li class="end">"no answer"</li>
        :loops => <li class="end broken">"and round again, forever"</li>
      }
    </ol>
  </div>
}

view Values(values: [Value], others: Outcome) {
  for index, value in values key index {
    <li class="value" class.unmatched={not others.values().has(value)}>
      <span class="kind">{value.kind.label()}</span>
      " "
      <code>{wording.value_text(value)}</code>
    </li>
  }
}

fn wildcard_for(zone: Zone, name: Name) -> Name? {
  source = try zone.records_for(name).first()?.name
  if source == name { none } else { source }
}
