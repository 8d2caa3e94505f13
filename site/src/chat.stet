// A group's messages about one question.
import icons { Icon }
import ../../src/discussion

pub view Messages(question_id: Text, group_number: Int) {
  live messages = Server.discussion.messages(question_id, group_number)

  <div
    class="messages"
    role="log"
    aria-label="Messages"
    follow={@messages?.count(it => it.is_mine) else 0}
  >
    for message in @messages else [] {
      <p class.mine={message.is_mine}><small>{message.author}</small> " {message.text}"</p>
    }
  </div>
}

pub view Chat(question_id: Text, group_number: Int) {
  <div class="stack chat">
    <Messages question_id={question_id} group_number={group_number}/>
    <form
      class="row"
      on.submit={
        await Server.discussion.send(question_id, form)
        form.reset()
      }
    >
      <div>
        <input
          name="text"
          aria-label="Message"
          placeholder="Not sitting together? Write here"
          required
          autocomplete="off"
        />
      </div>
      <button class="icon primary" aria-label="Send"><Icon name={icons.send_horizontal}/></button>
    </form>
    <small class="muted">"Your group and your teacher can read these."</small>
  </div>
}
