// The drawing of a machine. It's an ordered list, so a screen reader hears the steps in order.
import icons { Icon }
import ../../../src/board { ShownStep }
import ../typed_text { Typed }
import ./linkages { Across, Downward }
import ./snake { Heading }

var window_width = Window.size().0

task follow_width {
  loop {
    await Window.wait_for(["resize"])
    @window_width = Window.size().0
  }
}

// `gap_control` draws something on each gap, given its number. While the machine is being run,
// `firing` is the position of the step that it has reached.
pub view Contraption(
  steps: List<ShownStep>,
  open_gap: Int? = none,
  firing: Int? = none,
  gap_control: view(Int) = view(_gap) {},
) {
  live columns: Size = if @window_width < 640 or steps.size < 3 { 2 } else { 3 }

  <ol class="contraption" aria-label="The machine" style.--columns={@columns}>
    for i, step in steps key (step.round, i == 0) {
      spot = snake.spot(i, @columns)
      <li
        id="step-{i}"
        class.firing={firing == i}
        class.unreached={firing is some(reached) and i > reached}
        class.first-column={spot.column == 1}
        style.grid-row={spot.row}
        style.grid-column={spot.column}
      >
        <Station step={step} number={i + 1}/>
        if i + 1 < steps.size {
          <Link heading={spot.heading} variety={step.round} is_open={open_gap == i}>
            gap_control(i)
          </Link>
        }
      </li>
    }
  </ol>
}

view Station(step: ShownStep, number: Int) {
  <div class="porthole" class.fixed={step.author is none}>
    <span class="prop" role="img" aria-label={step.idea.prop.label}>{step.idea.prop.emoji}</span>
    <span class="step-number" aria-hidden="true">{number}</span>
  </div>
  <div class="tag">
    <p><Typed text={step.idea.text}/></p>
    <small>
      if step.author is some(author) {
        "by "<Typed text={author}/>
      } else if number == 1 {
        "First event"
      } else {
        "Last event"
      }
    </small>
  </div>
}

view Link(heading: Heading, variety: Int, is_open: Bool, children: view()) {
  <div class="linkage {heading.name}">
    if is_open {
      <span class="missing" role="img" aria-label="A step is missing here">"?"</span>
    } else {
      <div class="gadget">
        if heading is :down { <Downward variety={variety}/> } else { <Across variety={variety}/> }
      </div>
    }
    <span class="direction" aria-hidden="true">
      match heading {
        :right => <Icon name={icons.arrow_right}/>
        :left => <Icon name={icons.arrow_left}/>
        :down => <Icon name={icons.arrow_down}/>
      }
    </span>
    <div class="control">children()</div>
  </div>
}
