// What's wrong with a zone. A flag can't be dismissed, and goes only when its cause does.
import icons { Icon }
import ../dns/hazards
import ../dns/zone { Zone }
import ../wording

pub view Flags(zone: Zone, label: Str) {
  live found = hazards.find(zone)

  if not @found.is_empty() {
    <ul class="flags" aria-label={label}>
      for index, hazard in @found key index {
        <li>
          <Icon name={icons.flag}/>
          <span>
            <b>"{wording.hazard_title(hazard)}. "</b>{wording.hazard_detail(hazard, zone)}
          </span>
        </li>
      }
    </ul>
  }
}
