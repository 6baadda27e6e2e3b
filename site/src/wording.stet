// The rules' values, in the words that the page and its downloads use for them.
import ./dns/answer
import ./dns/hazards { Hazard }
import ./dns/zone { Zone }

pub fn hazard_title(hazard: Hazard) -> Str {
  match hazard {
    :alias_loop(_) => "Alias loop"
    :dead_mail(_, _) => "Mail leads nowhere"
    :dead_alias(_, _) => "Alias leads nowhere"
    :crowded_alias(_) => "Alias isn't alone"
    :several_policies(_) => "Two SPF policies"
  }
}

pub fn hazard_detail(hazard: Hazard, zone: Zone) -> Text {
  match hazard {
    :alias_loop(name) => loop_text(hazards.loop_from(zone, name) else panic("it was flagged"), zone)
    :dead_mail(owner, destination) =>
      "Mail for {owner.text()} is sent to {destination.text()}, which has no address."
    :dead_alias(owner, target) =>
      "{owner.text()} is an alias of {target.text()}, which has no answer."
    :crowded_alias(name) =>
      "{name.text()} has an alias beside other records, so hosts may answer with either."
    :several_policies(name) => "{name.text()} has more than one, and mail servers then honor none."
  }
}

fn loop_text(route: answer.Route, zone: Zone) -> Text {
  again = zone.next_name(route.end(), route.topic) else route.end()
  (route.names + [again]).map(name => name.relative_to(zone.domain)).join(" → ")
    + " never reaches an answer."
}
