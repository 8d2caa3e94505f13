// The first screen lists someone's classes, and lets them join or start another.
import router
import ../../src/classes
import ../../src/roster
import ./layout { Field, Shell }

view HomeScreen() at "/" in Shell {
  live mine = await Server.classes.mine()

  <main class="flow">
    <h1>"Your classes"</h1>
    if @mine.attended.is_empty() and @mine.taught.is_empty() {
      <p class="muted">"You aren't in a class yet. Join one, or start your own."</p>
    } else {
      <ul class="class-cards">
        for class in @mine.attended {
          <ClassCard
            name={class.name}
            detail="with {class.teacher}"
            is_live={class.has_open_question}
            href="/class/{class.id}"
          />
        }
        for class in @mine.taught {
          detail = "You teach {class.student_count.with_noun("student", "students")}"
          <ClassCard
            name={class.name}
            detail={detail}
            is_live={class.has_open_question}
            href="/teach/{class.id}"
          />
        }
      </ul>
    }
    <div class="columns">
      <JoinForm/>
      <StartForm/>
    </div>
  </main>
}

view ClassCard(name: Str, detail: Str, is_live: Bool, ...a) {
  <li>
    <a class="card class-card" aria-label={name} ...>
      if is_live { <span class="status primary">"A question is open"</span> }
      <h2>{name}</h2>
      <p class="muted">{detail}</p>
    </a>
  </li>
}

view JoinForm() {
  <form
    class="card"
    on.submit={
      id = await Server.roster.join(form)
      router.push("/class/{id}")
    }
  >
    <hgroup>
      <h2>"Studying?"</h2>
      <p>"Enter the code that your teacher gave you."</p>
    </hgroup>
    <Field
      label="Class code"
      name="code"
      placeholder="XXXX-XXXX"
      required
      autocomplete="off"
      autocapitalize="characters"
    />
    <button class="primary">"Join a class"</button>
  </form>
}

view StartForm() {
  <form
    class="card"
    on.submit={
      id = await Server.classes.start(form)
      router.push("/teach/{id}")
    }
  >
    <hgroup>
      <h2>"Teaching?"</h2>
      <p>"Start a class, and you'll get a code to give out."</p>
    </hgroup>
    <Field
      label="Class name"
      name="name"
      placeholder="Year 10 Physics"
      required
      autocomplete="off"
    />
    <button>"Start a class"</button>
  </form>
}
