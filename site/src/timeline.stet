// The shape of the plan's chart. Places along it are percentages of its width.
import ./move/plan { Plan }
import ./wording { duration_text }

pub table Stretch | label: Str {
  serving         | "Answers lead here"
  lingering       | "Old answers linger"
  margin          | "Safety margin"
  arriving        | "New answers spread"
  settled         | "Everyone has them"
}

pub data Bar { stretch: Stretch, left: F64, width: F64 }

// `ends` is when the lane's server can go, or when the new answers have reached everyone.
pub data Lane { label: Text, bars: List<Bar>, ends: Int?, is_new: Bool = false }
pub data Tick { label: Text, left: F64, is_switch: Bool }
pub data Chart { lanes: List<Lane>, ticks: List<Tick> }

type Scale { from: Int, to: Int }

fn Scale.place(self, time: Int) -> F64 { 100.0 * F64(time - @from) / F64(@to - @from) }

// Each stretch runs from the end of the one before it to its own time. Empty ones are left out.
fn Scale.bars(self, from: Int, stretches: [(Stretch, Int)]) -> List<Bar> {
  var bars = List<Bar>(), start = from
  for (stretch, end) in stretches {
    if end > start {
      bars.push(Bar { stretch, left: @place(start), width: @place(end) - @place(start) })
    }

    start = end
  }

  bars
}

pub fn draw(plan: Plan) -> Chart {
  timing = plan.past.timing
  (start, switch) = (timing.start, timing.switch)
  last =
    max(max(plan.complete, plan.dns_closes else 0), plan.retirements.map(it => it.at).max() else 0)

  // There's room after the last event, to show what carries on past it.
  scale = Scale { from: start, to: last + max((last - start) / 12, 60) }
  var lanes: List<Lane> = [
    Lane {
      label: "The settled answers",
      bars: scale.bars(switch, [(:arriving, plan.complete), (:settled, scale.to)]),
      ends: plan.complete,
      is_new: true,
    },
  ]

  for it in plan.retirements.sorted_by(it => it.at) {
    bars = scale.bars(start, [(:serving, switch), (:lingering, it.forgotten), (:margin, it.at)])
    lanes.push(Lane { label: it.usage.server.text(), bars, ends: it.at })
  }

  if plan.dns_closes is some(closing) {
    forgotten = timing.name_servers_forgotten()
    bars = scale.bars(start, [(:serving, switch), (:lingering, forgotten), (:margin, closing)])
    lanes.push(Lane { label: "The old name servers", bars, ends: closing })
  }

  for usage in plan.survivors {
    lanes.push(Lane {
      label: usage.server.text(),
      bars: scale.bars(start, [(:serving, scale.to)]),
      ends: none,
    })
  }

  Chart { lanes, ticks: ticks(scale, switch) }
}

const max_ticks = 7
const tick_gaps: List<Int> = [60, 300, 900, 1800, 3600, 7200, 10_800, 21_600, 43_200]

// Ticks are counted from the switch, at the shortest round gap that leaves room for their labels.
fn ticks(scale: Scale, switch: Int) -> List<Tick> {
  least = (scale.to - scale.from).ceil_div(max_ticks)
  gap = tick_gaps.first_where(it => it >= least) else least.ceil_div(86_400) * 86_400
  var found = List<Tick>()
  for count in -((switch - scale.from) / gap)..=(scale.to - switch) / gap {
    sign = if count < 0 { "−" } else { "+" }
    label: Text = if count == 0 { "Switch" } else { "{sign}{duration_text(count.abs() * gap)}" }
    found.push(Tick { label, left: scale.place(switch + count * gap), is_switch: count == 0 })
  }

  found
}
