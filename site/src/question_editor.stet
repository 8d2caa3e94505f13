// The screens for writing a question and for editing a draft.
import drafts as unsaved
import editing { Draft }
import icons { Icon }
import router
import text_search
import widgets/combobox { Combobox }
import ../../share/terms { fewest_options, letter, most_options }
import ../../src/drafts
import ../../src/wording { Option, Wording }
import ./class_layout { ClassLayout }
import ./parts { Letter }

view NewQuestionScreen(class_id: Text) at "/teach/{class_id}/questions/new" in ClassLayout {
  live known = await Server.drafts.misunderstandings(class_id)
  var draft = Draft<Wording>.blank().preset((edit new) => {
    for _ in 0..3 { _ = new.options.add() }
  })

  <form
    class="editor"
    edits={edit @draft}
    key={class_id}
    on.submit={
      _ = await Server.drafts.add(class_id, form)
      router.push("/teach/{class_id}")
    }
  >
    <h2>"New question"</h2>
    <unsaved.Autosave name="question"/>
    <QuestionFields draft={edit @draft} known={@known} class_id={class_id}/>
  </form>
}

view EditQuestionScreen(
  class_id: Text,
  id: Text,
) at "/teach/{class_id}/questions/{id}/edit" in ClassLayout {
  live known = await Server.drafts.misunderstandings(class_id)
  live saved = await Server.drafts.wording_of(id)
  var draft = Draft.of(@saved)

  <form
    class="editor"
    edits={edit @draft}
    key={id}
    on.submit={
      await Server.drafts.update(id, form)
      router.push("/teach/{class_id}")
    }
  >
    <h2>"Edit question"</h2>
    <unsaved.Autosave name="question"/>
    <QuestionFields draft={edit @draft} known={@known} class_id={class_id}/>
  </form>
}

view QuestionFields(edit draft: Draft<Wording>, known: List<Text>, class_id: Text) {
  fn mark_correct(chosen: Int) {
    for i in 0..@draft.options.size { @draft.options[i].is_correct.set(i == chosen) }
  }

  <div>
    <label>"Question" <textarea value={edit @draft.prompt} required autofocus></textarea></label>
  </div>
  <p class="muted">
    "Mark the correct option, and name the misunderstanding that would lead to each of the others. Use the same name in other questions to see whether it persists."
  </p>
  for i, _ in @draft.options key i {
    <OptionFields
      option={edit @draft.options[i]}
      position={i}
      known={known}
      may_remove={@draft.options.size > fewest_options}
      on.correct={mark_correct(i)}
      on.remove={_ = @draft.options.remove(i)}
    />
  }
  if @draft.options.size < most_options {
    <button type="button" class="ghost add-option" on.click={_ = @draft.options.add()}>
      <Icon name={icons.plus}/>
      "Add an option"
    </button>
  }
  <div>
    <label>
      "Explanation"
      <textarea aria-label="Explanation" value={edit @draft.explanation}></textarea>
      <small>"Optional. Students read this once the second round has closed."</small>
    </label>
  </div>
  <footer>
    <button class="primary">"Save question"</button>
    <button
      type="button"
      on.click={
        form.reset()
        router.push("/teach/{class_id}")
      }
    >
      "Cancel"
    </button>
  </footer>
}

view OptionFields(
  edit option: Draft<Option>,
  position: Int,
  known: List<Text>,
  may_remove: Bool,
  on.correct,
  on.remove,
) {
  live name = letter(position)
  live is_correct = @option.is_correct.value() == true

  <div class="option-fields" class.correct={@is_correct}>
    <Letter option={position}/>
    <div class="stack">
      <div>
        <input
          aria-label="Option {@name}"
          placeholder="Option {@name}"
          value={edit @option.text}
          required
          autocomplete="off"
        />
      </div>
      if not @is_correct {
        <MisunderstandingField
          typed={edit @option.misunderstanding}
          option_name={@name}
          known={known}
        />
      }
    </div>
    <label>
      <input
        type="radio"
        aria-label="{@name} is correct"
        checked={@is_correct}
        on.change={on.correct()}
      />
      "Correct"
    </label>
    // The next option moves under the pointer, and a double click mustn't remove that too.
    <button
      type="button"
      class="ghost icon"
      aria-label="Remove option {@name}"
      disabled={not may_remove}
      on.click={if event.click_count < 2 { on.remove() }}
    >
      <Icon name={icons.x}/>
    </button>
  </div>
}

view MisunderstandingField(edit typed: Draft<Text>, option_name: Text, known: List<Text>) {
  <div class="misunderstanding">
    <small class="muted">"Misunderstanding"</small>
    <div>
      <Combobox
        aria-label="Misunderstanding behind {option_name}"
        placeholder="Someone who picks this believes that…"
        form-part={edit @typed}
        text={@typed.text()}
        options={known.filter(name => text_search.contains(name, @typed.text()))}
        no_options=""
        on.input={@typed.set(value)}
        on.pick={@typed.set(value)}
      >
        view row(name) { {name} }
      </Combobox>
    </div>
  </div>
}
