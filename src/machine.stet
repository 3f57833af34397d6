// The contraption itself: a chain of steps, from the first event to the last.
import server/store
import ../share/limits { NewStepText, max_step_length }
import ../share/props { Prop }

// A saved step may be one that NewStepText would now refuse.
pub type StepText = Text where not it.is_blank() and it.char_count() <= max_step_length

// Something that happens, and the picture that it's drawn with.
pub data Idea { text: StepText, prop: Prop }

// What a player may send.
pub data NewIdea { text: NewStepText, prop: Prop }

pub fn NewIdea.accepted(self) -> Idea { Idea { text: @text, prop: @prop } }

// The first and last events have no author, and their round is 0.
pub data Step { idea: Idea, author: Text? = none, round: Int = 0 }

// Gap 0 is between steps 0 and 1, and so on.
pub type Machine { pub readonly steps: List<Step> } where steps.size >= 2

pub Machine is store.Row

pub fn Machine.new(first: Idea, last: Idea) -> Machine {
  Machine { steps: [Step { idea: first }, Step { idea: last }] }
}

pub fn Machine.gap_count(self) -> Size { @steps.size - 1 }

pub fn Machine.bridge(edit self, gap: Size, step: Step) {
  require gap < @gap_count()
  claim @steps == (old @steps)[..gap + 1] + [step] + (old @steps)[gap + 1..]

  @steps.insert(gap + 1, step)
}
