// A chart of one measure over time.

pub data Bar { value: Int, tip: Text }

// `ticks` labels the top, the middle and the bottom of the scale, which runs from `top` down to 0.
pub view BarChart(
  name: Str,
  bars: List<Bar>,
  top: Int,
  ticks: List<Text>,
  times: List<Text>,
  ...figure,
) {
  // Many bars have no room for gaps.
  live bar_width = if bars.size > 48 { 1.0 } else { 0.8 }

  <figure ...>
    <figcaption>{name}</figcaption>
    <div class="ticks">
      for i, tick in ticks key i { <span>{tick}</span> }
    </div>
    <svg
      viewBox="0 0 {bars.size} 100"
      preserveAspectRatio="none"
      role="img"
      aria-label="{name}. {bars.last()?.tip else ""}"
    >
      for y in [0, 50, 100] { <line x1="0" x2={bars.size} y1={y} y2={y}/> }
      for i, bar in bars key i {
        height = 100.0 * F64(bar.value) / F64(top)
        <g data-tip={bar.tip}>
          <rect class="slot" x={i} y="0" width="1" height="100"/>
          <rect class="bar" x={i} y={100.0 - height} width={@bar_width} height={height}/>
        </g>
      }
    </svg>
    <div class="times">
      for i, time in times key i { <span>{time}</span> }
    </div>
  </figure>
}

// The top of a scale that has room for `value`. It's a round number, whose half is whole.
pub fn round_top(value: Int) -> Int {
  var magnitude = 1
  loop {
    for step in [2, 4, 6, 10] {
      if step * magnitude >= value { return step * magnitude }
    }

    magnitude *= 10
  }
}

expect [0, 2, 3, 7, 10, 11, 61].map(round_top) == [2, 2, 4, 10, 10, 20, 100]
