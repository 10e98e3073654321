// The form that starts a thread.
import router
import ../../src/posting
import ./layout { Field, ReadingPage }
import ./post_forms { BodyField }

view NewThreadScreen() at "/new" in ReadingPage {
  <title>"New thread"</title>
  <h1>"New thread"</h1>
  <form
    class="card"
    on.submit={
      id = await Server.posting.start_thread(form)
      router.replace("/threads/{id}")
    }
  >
    <Field label="Title" name="title" required autofocus autocomplete="off"/>
    <BodyField label="Your post" name="body"/>
    <footer><button class="primary">"Start thread"</button></footer>
  </form>
}
