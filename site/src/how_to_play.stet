// The rules, for someone who hasn't played.
import ../../share/limits { points_per_win }

pub view HowToPlay() {
  <section>
    <h2>"How to play"</h2>
    <div class="columns" style.--column-width="10rem">
      <Rule title="🤨 Doubt">"Vote for the leap between two steps that's hardest to believe."</Rule>
      <Rule title="✏️ Invent">
        "Everyone writes one step to bridge it, and drops it in the hat."
      </Rule>
      <Rule title="🎩 Judge">
        "Vote for the best, but not your own. Names stay secret until the vote closes."
      </Rule>
      <Rule title="🏆 Score">
        "A winning step earns {points_per_win} points. Its author loses 1 whenever a gap beside it needs repair."
      </Rule>
    </div>
  </section>
}

view Rule(title: Str, children: view()) {
  <div class="stack" style.--gap="0.25rem"><h3>{title}</h3><p class="muted">children()</p></div>
}
