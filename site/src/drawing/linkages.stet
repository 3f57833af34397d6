// The gadgets that are drawn between steps. They're decoration, and `variety` picks one.

pub view Across(variety: Int) {
  <svg viewBox="0 0 120 64" aria-hidden="true">
    match variety % 5 {
      0 => <Dominoes/>
      1 => <Gears/>
      2 => <Ramp/>
      3 => <Conveyor/>
      else => <Seesaw/>
    }
  </svg>
}

pub view Downward(variety: Int) {
  <svg viewBox="0 0 64 76" aria-hidden="true">
    match variety % 3 {
      0 => <Chute/>
      1 => <Winch/>
      else => <Funnel/>
    }
  </svg>
}

view Dominoes() {
  for i in 0..6 {
    <rect
      class="brass topple"
      x={8 + 17 * i}
      y="30"
      width="6"
      height="33"
      rx="1.5"
      style.animation-delay="{i * 110}ms"
    />
  }
}

view Gears() {
  <path d="M26 40V64M61 27V64M95 42V64"/>
  <Gear x={26} y={40} radius={14}/>
  <Gear x={61} y={27} radius={18} is_reversed={true}/>
  <Gear x={95} y={42} radius={14}/>
}

view Gear(x: Int, y: Int, radius: Int, is_reversed: Bool = false) {
  <g class="spin" class.reversed={is_reversed}>
    <circle class="teeth" cx={x} cy={y} r={radius + 2} pathLength="20"/>
    <circle class="wheel" cx={x} cy={y} r={radius - 1}/>
    <path d="M{x - radius + 5} {y}H{x + radius - 5}M{x} {y - radius + 5}V{y + radius - 5}"/>
  </g>
}

view Ramp() {
  <path d="M8 64V24L112 60M34 33V64M60 42V64M86 51V64M8 64L34 33L60 64L86 51"/>
  <circle class="tomato roll" cx="16" cy="17" r="8"/>
}

view Conveyor() {
  <path d="M20 44V64M100 44V64"/>
  <rect class="belt" x="8" y="32" width="104" height="22" rx="11"/>
  for i in 0..3 { <circle class="wheel" cx={20 + 40 * i} cy="43" r="6"/> }
  <rect class="tomato ride" x="16" y="13" width="19" height="17" rx="2"/>
}

view Seesaw() {
  <path class="brass" d="M60 44L72 63H48Z"/>
  <g class="rock">
    <path d="M8 42H112M88 41L92 24H104L108 41M94 24a4 4 0 1 1 8 0"/>
    <circle class="tomato" cx="20" cy="32" r="8"/>
  </g>
}

view Chute() {
  <path d="M8 0V76M56 0V76M8 16L38 26M56 40L26 50M8 62L38 72"/>
  <circle class="tomato tumble" cx="18" cy="11" r="6"/>
}

view Winch() {
  <path d="M32 0V46"/>
  <g class="lower"><path d="M32 28V44"/><path class="tomato" d="M24 44H40L44 59H20Z"/></g>
  <Gear x={32} y={20} radius={12}/>
}

view Funnel() {
  <circle class="tomato drip" cx="32" cy="41" r="4"/>
  <path d="M32 0V8M14 58L18 75H46L50 58"/>
  <path class="brass" d="M12 8H52L36 25V34H28V25Z"/>
}
