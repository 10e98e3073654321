// The form that starts a thread.
import ../../src/posting
import ./layout { Field, ReadingPage }

view NewThreadScreen() at "/new" in ReadingPage {
  <title>"New thread"</title>
  <h1>"New thread"</h1>
  <form
    class="card"
    on.submit={
      _ = await Server.posting.start_thread(form)
      form.reset()
    }
  >
    <Field label="Title" name="title" required autofocus autocomplete="off"/>
    <div><label>"Your post" <textarea name="body" required></textarea></label></div>
    <footer><button class="primary">"Start thread"</button></footer>
  </form>
}
