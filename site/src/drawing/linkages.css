svg { display: block; width: 100%; height: 100%; overflow: visible; fill: none; stroke: var(--chalk); stroke-width: 2.2; stroke-linecap: round; stroke-linejoin: round }
.brass { fill: var(--brass); stroke: none }
.tomato { fill: var(--tomato); stroke: none }
.wheel { fill: var(--blueprint); stroke: var(--brass); stroke-width: 3 }
.teeth { stroke: var(--brass); stroke-width: 5; stroke-dasharray: 1; stroke-linecap: butt }
.belt { stroke-dasharray: 6 4 }

.spin { transform-box: fill-box; transform-origin: center }
.topple { transform-box: fill-box; transform-origin: bottom right }
.rock { transform-origin: 60px 43px }

@media (prefers-reduced-motion: no-preference) {
  .spin { animation: spin 7s linear infinite }
  .spin.reversed { animation-direction: reverse }
  .topple { animation: topple 4s ease-in infinite }
  .roll { animation: roll 3s ease-in infinite }
  .ride { animation: ride 3.6s linear infinite }
  .rock { animation: rock 1.8s ease-in-out infinite alternate }
  .tumble { animation: tumble 3s linear infinite }
  .lower { animation: lower 2s ease-in-out infinite alternate }
  .drip { animation: drip 1.4s ease-in infinite }
}

@keyframes spin { to { rotate: 1turn } }
@keyframes topple { 0%, 15%, 100% { rotate: 0deg } 25%, 85% { rotate: 62deg } }
@keyframes roll { 80% { translate: 90px 31px; opacity: 1 } 100% { translate: 90px 31px; opacity: 0 } }
@keyframes ride { 85% { opacity: 1 } 100% { translate: 72px; opacity: 0 } }
@keyframes rock { from { rotate: -14deg } to { rotate: 14deg } }
@keyframes tumble { 30% { translate: 26px 9px } 42% { translate: 29px 24px } 72% { translate: 2px 33px } 82% { translate: 0 46px; opacity: 1 } 100% { translate: 20px 53px; opacity: 0 } }
@keyframes lower { to { translate: 0 16px } }
@keyframes drip { 85% { opacity: 1 } 100% { translate: 0 29px; opacity: 0 } }
