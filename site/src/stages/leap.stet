// The two steps on each side of a gap.
import ../../../src/board { ShownStep }
import ../../../src/machine { Idea }
import ../typed_text { Typed }

pub view Leap(steps: List<ShownStep>, gap: Int?) {
  at = gap else return
  before = steps.get(at) else return
  after = steps.get(at + 1) else return

  <div class="leap blueprint">
    <IdeaLine idea={before.idea}/>
    <em>"and then, somehow…"</em>
    <IdeaLine idea={after.idea}/>
  </div>
}

pub view IdeaLine(idea: Idea) {
  <span class="idea">
    <span class="emoji" aria-hidden="true">{idea.prop.emoji}</span>
    <span class="words"><Typed text={idea.text}/></span>
  </span>
}
