// The first screen lists someone's classes.
import ../../src/classes { TaughtClass }
import ./layout { Field, Shell }

view HomeScreen() at "/" in Shell {
  live taught = await Server.classes.taught()

  <main class="flow">
    <h1>"Your classes"</h1>
    <ul class="class-cards">
      for class in @taught { <TaughtCard taught={class}/> }
    </ul>
    <StartForm/>
  </main>
}

view TaughtCard(taught: TaughtClass) { <li class="card class-card"><h3>{taught.name}</h3></li> }

view StartForm() {
  <form
    class="card"
    on.submit={
      _ = await Server.classes.start(form)
      form.reset()
    }
  >
    <hgroup>
      <h2>"Teaching?"</h2>
      <p>"Start a class, and you'll get a code to give your students."</p>
    </hgroup>
    <Field
      label="Class name"
      name="name"
      placeholder="Year 10 Physics"
      required
      autocomplete="off"
    />
    <button>"Start a class"</button>
  </form>
}
