// The plan at a glance: a lane for each server, from the start until it can go.
import icons { Icon }
import ../move/plan { Plan }
import ../timeline { Lane, Stretch, Tick }
import ./clock

pub view PlanChart(shown: Plan) {
  live chart = timeline.draw(shown)

  <figure class="chart sheet" aria-label="How long each server is needed">
    <div class="lane axis" aria-hidden="true">
      <div class="track">
        for index, tick in @chart.ticks key index {
          <span class="tick" class.at-switch={tick.is_switch} style.left="{tick.left}%">
            {tick.label}
          </span>
        }
      </div>
    </div>
    for index, lane in @chart.lanes key index { <LaneRow lane={lane} ticks={@chart.ticks}/> }
    <figcaption aria-hidden="true">
      for stretch in Stretch.all {
        <span><i class="swatch {stretch.name}"></i>{stretch.label}</span>
      }
    </figcaption>
  </figure>
}

view LaneRow(lane: Lane, ticks: [Tick]) {
  <div class="lane" class.new={lane.is_new}>
    <span class="name">{lane.label}</span>
    <div class="track" aria-hidden="true">
      for index, tick in ticks key index {
        <i class="rule" class.at-switch={tick.is_switch} style.left="{tick.left}%"></i>
      }
      for index, bar in lane.bars key index {
        <i class="bar {bar.stretch.name}" style.left="{bar.left}%" style.width="{bar.width}%"></i>
      }
    </div>
    <span class="ends">
      if lane.ends is some(time) {
        if lane.is_new { <Icon name={icons.check}/> } else { <Icon name={icons.power}/> }
        {clock.short_text(time)}
      } else {
        <b>"Stays on"</b>
      }
    </span>
  </div>
}
