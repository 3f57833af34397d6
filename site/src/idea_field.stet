// The fields for one step: its words, and its picture.
import widgets/menus
import ../../share/limits { max_step_length }
import ../../share/props { Prop }
import ../../src/machine { Idea }

// A form reads this as the Idea called `name`. The picture follows the words until one is picked.
pub view IdeaField(label: Str, name: Literal, initial: Idea? = none, placeholder: Str = "") {
  var text: Text = initial?.text else ""
  var picked: Prop? = if initial is some(idea) and idea.prop != props.suggest(idea.text) {
    idea.prop
  } else {
    none
  }

  live prop = @picked else props.suggest(@text)

  <div class="idea-field">
    <div>
      <label>
        {label}
        <textarea
          name="{name}.text"
          value={edit @text}
          dir="auto"
          rows="2"
          maxlength={max_step_length}
          placeholder={placeholder}
          required
        ></textarea>
      </label>
    </div>
    <input type="hidden" name="{name}.prop" value={@prop.name}/>
    <menus.Popover class="picture" aria-label="Picture for {label}" popup_label="Pictures">
      view label() {
        <span class="emoji">{@prop.emoji}</span><small>"Change"</small>
      }
      <div class="props">
        for option in Prop.all {
          <button
            type="button"
            class="ghost"
            aria-label={option.label}
            aria-pressed={option == @prop}
            on.click={
              @picked = option
              menus.close_popover()
            }
          >
            {option.emoji}
          </button>
        }
      </div>
    </menus.Popover>
  </div>
}
