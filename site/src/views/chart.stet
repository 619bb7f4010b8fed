// The graph of warmth, which climbs to the target and runs on to the sowing day.
import icons { Icon }
import locale
import time { Date }
import ../calendar
import ../rules/logbook { Point }
import ../rules/schedule { Schedule }
import ../rules/soak { Soak }
import ../rules/units { day, hour }
import ../state

const left = 44
const right = 544
const top = 34
const bottom = 234

// The stretch of time that's drawn, and the warmth at the top.
data Frame { first: Int, last: Int, most: Int }

fn Frame.x(self, minute: Int) -> Int {
  left + (minute - @first) * (right - left) / (@last - @first)
}

fn Frame.y(self, warmth: Int) -> Int { bottom - warmth * (bottom - top) / @most }

// The days to label, of which there's room for five.
fn Frame.dates(self) -> List<Date> {
  days_apart = (@last - @first) / (5 * day) + 1
  first = calendar.date_of(@first + 12 * hour)
  [0, 1, 2, 3, 4]
    .filter_map(i => first.plus_days(i * days_apart))
    .filter(date => calendar.noon_on(date) <= @last)
}

live expected = schedule.expected(state.batch, state.now)
live sowing = state.batch.sowing_day.map(date => calendar.noon_on(date))
live target = state.batch.targets.warmth()

fn frame_for(soak: Soak) -> Frame {
  var last = max(max(soak.start(), state.now), @expected?.count_at else 0)

  // A sowing day that's far off is left out, since it would squash the rest.
  if @sowing is some(noon) and last < noon <= last + 14 * day { last = noon }
  Frame { first: soak.start(), last: last + day, most: max(@target, soak.warmth(state.now)) }
}

pub view WarmthChart(soak: Soak) {
  live frame = frame_for(soak)
  live curve = logbook.curve(soak, state.now)

  <section id="chart" class="panel">
    <h3><Icon name={icons.trending_up}/>"Degree-days"</h3>
    <svg
      viewBox="0 0 570 266"
      role="img"
      aria-label="A graph of the degree-days so far, and those expected"
    >
      latest = @curve[@curve.size - 1]
      line = @curve.map(point => "{@frame.x(point.at)},{@frame.y(point.warmth)}").join(" ")
      <Axes frame={@frame}/>
      <polygon class="area" points="{line} {@frame.x(latest.at)},{bottom}"/>
      if @expected is some(plan) { <Outlook frame={@frame} from={latest} plan={plan}/> }
      <polyline class="so-far" points={line}/>
      if @sowing is some(noon) and @frame.first <= noon <= @frame.last {
        <path class="sowing-flag" d="M{@frame.x(noon)} {bottom}V4l22 9-22 9"/>
      }
      <circle cx={@frame.x(latest.at)} cy={@frame.y(latest.warmth)} r="8"/>
    </svg>
    <ul class="legend">
      <li class="so-far">"So far"</li>
      <li class="expected">"Expected"</li>
      <li class="sprouting">"Sprouting"</li>
      <li class="sowing-flag">"Sowing day"</li>
    </ul>
  </section>
}

view Axes(frame: Frame) {
  for date in frame.dates() key date.day_number() {
    x = frame.x(calendar.noon_on(date))
    <path class="rule" d="M{x} {top}V{bottom + 6}"/>
    <text x={x} y={bottom + 26} text-anchor="middle">{locale.date(date, :month_and_day)}</text>
  }
  <path class="rule bold" d="M{left} {bottom}H{right}M{left} {frame.y(@target)}H{right}"/>
  <text x={left - 8} y={frame.y(@target) + 5} text-anchor="end">
    "{state.batch.targets.degree_days}"
  </text>
  <text x={left - 12} y={bottom + 5} text-anchor="end">"0"</text>
}

view Outlook(frame: Frame, from: Point, plan: Schedule) {
  level = frame.y(@target)

  if from.at < plan.soaked {
    <path
      class="expected"
      d="M{frame.x(from.at)} {frame.y(from.warmth)}L{frame.x(plan.soaked)} {level}"
    />
  }

  <path class="sprouting" d="M{frame.x(plan.drained)} {level}H{frame.x(plan.count_at)}"/>
}
