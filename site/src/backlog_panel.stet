// The figures and charts that say how far behind the patrol is.
import locale
import widgets/tabs
import ../../src/backlog { Period, Point }
import ./bar_chart { Bar, BarChart, round_top }

pub view BacklogPanel(points: List<Point>, edit period: Period) {
  <Figures points={points}/>
  <tabs.Tabs
    id="period"
    aria-label="Period"
    items={Period.all}
    selected={@period}
    on.select={@period = value}
  >
    view label(choice) { {label_of(choice)} }
  </tabs.Tabs>
  <tabs.Panel id="period" class="stack">
    <CountChart points={points}/>
    <WaitChart points={points}/>
    <HourSlider points={points} key={points.size}/>
  </tabs.Panel>
}

table label_of(period: Period) -> Str {
  :day   => "24 hours"
  :week  => "7 days"
  :month => "30 days"
}

view Figures(points: List<Point>) {
  latest = points.last() else return

  <dl class="stats">
    <div><dt>"Waiting posts"</dt><dd>{latest.waiting.with_commas()}</dd></div>
    <div><dt>"Oldest has waited"</dt><dd>{wait_text(latest)}</dd></div>
    if points.max_by(point => point.longest_wait_minutes) is some(worst) {
      <div><dt>"Longest on the chart"</dt><dd>{wait_text(worst)}</dd></div>
    }
  </dl>
}

view CountChart(points: List<Point>) {
  top = round_top(points.map(point => point.waiting).max() else 0)

  <BarChart
    name="Waiting posts"
    class="count-chart"
    bars={points.map(point => bar(point, point.waiting, "{point.waiting} waiting"))}
    top={top}
    ticks={["{top}", "{top / 2}", "0"]}
    times={times_of(points)}
  />
}

view WaitChart(points: List<Point>) {
  longest = points.map(point => point.longest_wait_minutes).max() else 0
  (unit, minutes) = if longest > 48 * 60 {
    ("d", 24 * 60)
  } else if longest > 60 {
    ("h", 60)
  } else {
    ("m", 1)
  }

  top = round_top(longest.ceil_div(minutes))

  <BarChart
    name="How long the oldest had waited"
    class="wait-chart"
    bars={points.map(point => bar(point, point.longest_wait_minutes, wait_text(point)))}
    top={top * minutes}
    ticks={["{top}{unit}", "{top / 2}{unit}", "0"]}
    times={times_of(points)}
  />
}

// A bar's tooltip needs a mouse.
view HourSlider(points: List<Point>) {
  var position = points.size - 1

  point = points.get(@position) else return
  figures = "{locale.date_time(point.at)} · {point.waiting} waiting, oldest {wait_text(point)}"

  <div class="hour-slider">
    <input
      type="range"
      aria-label="Look at an hour"
      aria-valuetext={figures}
      min="0"
      max={points.size - 1}
      value={edit @position}
    />
    <output class="muted">{figures}</output>
  </div>
}

fn bar(point: Point, value: Int, text: Str) -> Bar {
  Bar { value, tip: "{text} · {locale.date_time(point.at)}" }
}

fn wait_text(point: Point) -> Text {
  minutes = point.longest_wait_minutes
  (days, hours) = (minutes / (24 * 60), minutes / 60 % 24)
  if days > 0 { return "{days}d {hours}h" }
  if hours > 0 { "{hours}h {minutes % 60}m" } else { "{minutes}m" }
}

// Labels for the start, the middle and the end of a chart.
fn times_of(points: [Point]) -> List<Text> {
  var times = List<Text>()
  for position in [0, points.size / 2] {
    at = points.get(position)?.at else continue
    times.push(
      if points.size > 24 { locale.moment_date(at, :month_and_day) } else { locale.moment_time(at) }
    )
  }

  times.push("Now")
  times
}
