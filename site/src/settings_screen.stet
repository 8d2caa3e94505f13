// A class's code and its name, and the way to delete it.
import calls
import editing { Draft }
import router
import widgets/dialog
import widgets/toasts
import ../../src/classes { TaughtClass }
import ../../src/deleting { ClassHeading }
import ./class_layout { ClassLayout }
import ./layout { Field }

view SettingsScreen(class_id: Text) at "/teach/{class_id}/settings" in ClassLayout {
  live class = await Server.classes.taught(class_id)

  <div class="columns">
    <CodeCard taught={@class}/>
    <NameForm taught={@class}/>
  </div>
  <DeleteSection heading={ClassHeading { id: class_id, name: @class.name }}/>
}

view CodeCard(taught: TaughtClass) {
  <div class="card stack">
    <hgroup>
      <h2>"Class code"</h2>
      <p>"Students create an account, and then enter this."</p>
    </hgroup>
    <p class="join-code">{taught.code}</p>
    <div class="row">
      <button
        on.click={
          if await Clipboard.write(taught.code) { toasts.show("The code has been copied.") }
        }
      >
        "Copy"
      </button>
      <button
        class="ghost"
        on.click={
          detail = "The old one will stop working. Students who have joined will stay."
          if await dialog.confirm("Change the code?", detail, accept: "Change it") {
            await Server.classes.change_code(taught.id)
          }
        }
      >
        "Change the code"
      </button>
    </div>
  </div>
}

view NameForm(taught: TaughtClass) {
  var draft = Draft.of(taught.name)

  <form
    class="card"
    edits={edit @draft}
    key={taught.id}
    on.submit={
      await Server.classes.rename(taught.id, form)
      toasts.show("The class has been renamed.", kind: :success)
    }
  >
    <h2>"Name"</h2>
    <Field label="Class name" value={edit @draft} required/>
    <footer><button>"Rename"</button></footer>
  </form>
}

view DeleteSection(heading: ClassHeading) {
  live decision = calls.deciding_on(heading)

  <section>
    <hgroup>
      <h2>"When the course is over"</h2>
      <p>"To keep its questions, first copy them into another class."</p>
    </hgroup>
    <div>
      <button
        class="danger"
        on.click={
          detail = "Its questions, answers and messages will be gone for good."
          if await dialog.confirm(
            "Delete {heading.name}?",
            detail,
            accept: "Delete it",
            is_destructive: true,
          ) {
            await Server.deleting.delete_class(@decision.seen)
            router.replace("/")
          }
        }
      >
        "Delete this class"
      </button>
    </div>
  </section>
}
