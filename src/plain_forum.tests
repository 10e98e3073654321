// A plain model of the forum, which model.tests compares with the server. It's written from
// NOTES.md, and shares no code with the server. It keeps every wording with its readers, and works
// the rest out from those. Times are whole minutes since the scene began.

pub type Person = mo | pat | reg | newt
pub type Treatment = by_their_posts | as_regular | as_newcomer

pub data Words { title: Text?, body: Text, needs: Int, readers: List<Person> = [] }

// No two wordings have the same.
pub fn Words.text(self) -> Text { "{@title else ""}: {@body}" }

fn Words.is_cleared(self) -> Bool { @readers.size >= @needs }

pub data PlainReport {
  by: Person,
  about: Text,  // the wording's text
  minute: Int,
  dismissed_by: Int? = none,  // which press
}

pub data PlainPost {
  thread: Int,
  number: Int,
  author: Person,
  words: Words,
  since: Int,
  earlier: List<Words> = [],
  hidden_by: Int? = none,           // which press
  reports: List<PlainReport> = [],  // oldest first
}

pub fn PlainPost.is_unchecked(self) -> Bool { @hidden_by is none and not @words.is_cleared() }

pub fn PlainPost.waiting_reports(self) -> List<PlainReport> {
  @reports.filter(report => @hidden_by is none and report.dismissed_by is none)
}

pub fn PlainPost.is_reported(self) -> Bool { not @waiting_reports().is_empty() }

pub fn PlainPost.drawn_reports(self) -> List<PlainReport> {
  waiting = @waiting_reports()
  waiting[..min(waiting.size, 10)]
}

// This is none if it isn't on the patrol.
fn PlainPost.waits_since(self) -> Int? {
  var minutes = @waiting_reports().map(report => report.minute)
  if @is_unchecked() { minutes.push(@since) }
  minutes.min()
}

fn PlainPost.takes_check_by(self, who: Person) -> Bool {
  @is_unchecked() and @author != who and not @words.readers.has(who)
}

pub fn PlainPost.is_for(self, who: Person) -> Bool {
  @takes_check_by(who) or (@is_reported() and @author != who)
}

pub fn PlainPost.has_report(self, who: Person, words: Words) -> Bool {
  @reports.any(report => report.by == who and report.about == words.text())
}

pub fn PlainPost.last_cleared(self) -> Text? {
  (@earlier + [@words]).last_where(words => words.is_cleared())?.text()
}

// What a run marks its changes against.
pub fn PlainPost.compared_with(self) -> Text? {
  if @words.is_cleared() { none } else { @last_cleared() }
}

pub type Button = clear | hide | restore

pub data Press {
  by: Person,
  button: Button,
  texts: List<Text>,
  dismissed: Int,
  is_undone: Bool = false,
}

pub data Forum {
  minute: Int = 0,
  moderators: List<Person> = [:mo, :pat],
  treatments: Map<Person, Treatment> = Map(),
  treatment_log: List<(Person, Treatment)> = [],
  posts: List<PlainPost> = [],
  presses: List<Press> = [],
  todays_writers: List<Person> = [],  // one for each post or edit
  todays_reporters: List<Person> = [],
  hour_ends: List<(Int, Int)> = [],  // the backlog as each hour ended
}

// ## Reading it

pub fn Forum.cleared_count(self, who: Person) -> Int {
  @posts.count(
    post => post.author == who and post.hidden_by is none and post.last_cleared() is not none
  )
}

pub fn Forum.standing(self, who: Person) -> Text {
  if @moderators.has(who) { return "moderator" }
  match @treatments.get(who) else Treatment.by_their_posts {
    :as_regular => "regular"
    :by_their_posts if @cleared_count(who) >= 5 => "regular"
    else => "newcomer"
  }
}

// How many of their reports `reader` is told were sent, dismissed and upheld.
pub fn Forum.report_figures(self, who: Person, reader: Person?) -> (Int, Int, Int)? {
  posts = @posts.filter(post => post.author != reader)
  sent = posts.flat_map(post => post.reports).filter(report => report.by == who)
  of_hidden = posts.filter(post => post.hidden_by is not none).flat_map(post => post.reports)
  if sent.is_empty() { return none }
  (
    sent.size,
    sent.count(report => report.dismissed_by is not none),
    of_hidden.count(report => report.by == who and report.dismissed_by is none),
  )
}

pub fn Forum.opening(self, thread: Int) -> PlainPost {
  @posts.first_where(post => post.thread == thread) else panic("there's no such thread")
}

pub fn Forum.run(self, who: Person, thread: Int) -> List<PlainPost> {
  var offered = @posts.filter(post => post.thread == thread and post.is_for(who))
  while offered.size > 20 {
    _ = offered.remove(
      offered.find_last_where(post => not post.is_reported()) else (offered.size - 1)
    )
  }

  offered
}

// Each waiting thread's posts that are on the patrol.
pub fn Forum.queue(self) -> List<List<PlainPost>> {
  var threads = Map<Int, List<PlainPost>>()
  for post in @posts
      .filter(it => it.waits_since() is not none)
      .sorted_by(it => it.waits_since() else 0) {
    threads.get_or_insert(post.thread, []).push(post)
  }

  threads.values()
}

// How many posts are on the patrol, and the longest that one has waited.
fn Forum.backlog(self) -> (Int, Int) {
  waits = @posts.filter_map(post => post.waits_since()).map(since => @minute - since)
  (waits.size, waits.max() else 0)
}

pub fn Forum.day_chart(self) -> List<(Int, Int)> {
  points = List.filled(24, (0, 0)) + @hour_ends + [@backlog()]
  points[points.size - 24..]
}

// ## Changing it
// Those that return a Bool give false if the server should refuse.

pub fn Forum.pass_minutes(edit self, count: Int) {
  for _ in 0..count {
    if @minute % 60 == 59 { @hour_ends.push(@backlog()) }
    @minute += 1
    if (9 * 60 + @minute) % (24 * 60) == 0 {  // A scene begins at 9:00.
      @todays_writers.clear()
      @todays_reporters.clear()
    }
  }
}

pub fn Forum.treat(edit self, who: Person, treatment: Treatment) {
  if treatment != (@treatments.get(who) else Treatment.by_their_posts) {
    @treatment_log.push((who, treatment))
  }

  @treatments[who] = treatment
}

fn Forum.use_allowance(edit self, author: Person) -> Bool {
  if not @moderators.has(author) and @todays_writers.count(it => it == author) >= 300 {
    return false
  }

  @todays_writers.push(author)
  true
}

fn Forum.words_by(self, author: Person, title: Text?, body: Str) -> Words {
  Words { title, body, needs: if @standing(author) == "newcomer" { 2 } else { 1 } }
}

pub fn Forum.write(edit self, author: Person, thread: Int, title: Text?, body: Str) -> Bool {
  number = @posts.count(post => post.thread == thread) + 1
  if number > 1 and @opening(thread).hidden_by is not none { return false }
  if not @use_allowance(author) { return false }
  words = @words_by(author, title, body)
  @posts.push(PlainPost { thread, number, author, words, since: @minute })
  true
}

pub fn Forum.reword(edit self, index: Int, title: Text?, body: Str) -> Bool {
  author = copy @posts[index].author
  if @posts[index].hidden_by is not none or not @use_allowance(author) { return false }
  var words = @words_by(author, title, body)
  edit post = @posts[index]
  if post.is_unchecked() and post.words.needs == 2 { words.needs = 2 }
  if not post.is_unchecked() { post.since = @minute }
  post.earlier.push(replace(edit post.words, words))
  true
}

pub fn Forum.report(edit self, who: Person, index: Int, words: Words) -> Bool {
  post = copy @posts[index]
  if post.author == who or post.hidden_by is not none { return false }
  if post.has_report(who, words) { return true }
  if not @moderators.has(who) and @todays_reporters.count(it => it == who) >= 20 { return false }
  @todays_reporters.push(who)
  @posts[index].reports.push(PlainReport { by: who, about: words.text(), minute: @minute })
  true
}

// `seen` has the posts as they were on the moderator's screen.
pub fn Forum.clear(edit self, who: Person, seen: [PlainPost]) -> Bool {
  if not @moderators.has(who) { return false }
  var covered = List<Text>(), dismissed = 0
  for edit post in @posts {
    shown = seen.first_where(it => it.words.text() == post.words.text()) else continue
    if post.takes_check_by(who) {
      post.words.readers.push(who)
      covered.push(post.words.text())
    }

    if post.hidden_by is not none { continue }
    for edit report in post.reports {
      if shown.drawn_reports().has(report) {
        report.dismissed_by = @presses.size
        dismissed += 1
      }
    }
  }

  @log(who, :clear, covered, dismissed)
  true
}

pub fn Forum.hide(edit self, who: Person, seen: [PlainPost], insists: Bool) -> Bool {
  if not @moderators.has(who) or seen.any(post => post.author == who) { return false }
  var covered = List<Text>()
  for edit post in @posts {
    shown =
      seen.first_where(it => (it.thread, it.number) == (post.thread, post.number)) else continue
    if post.hidden_by is none and (insists or shown.words.text() == post.words.text()) {
      post.hidden_by = @presses.size
      covered.push(post.words.text())
    }
  }

  @log(who, :hide, covered)
  true
}

pub fn Forum.restore(edit self, who: Person, index: Int) -> Bool {
  post = copy @posts[index]
  if not @moderators.has(who) or post.author == who or post.hidden_by is none { return false }
  @posts[index].hidden_by = none
  @log(who, :restore, [post.words.text()])
  true
}

pub fn Forum.undo(edit self, who: Person, index: Int) -> Bool {
  press = copy @presses[index]
  if not @moderators.has(who) or press.by != who { return false }
  if press.is_undone or press.button is :restore { return false }
  for edit post in @posts {
    if post.hidden_by == index { post.hidden_by = none }
    for edit report in post.reports {
      if report.dismissed_by == index { report.dismissed_by = none }
    }

    post.words.take_back(press)
    for edit words in post.earlier { words.take_back(press) }
  }

  @presses[index].is_undone = true
  true
}

fn Words.take_back(edit self, press: Press) {
  if press.button is :clear and press.texts.has(@text()) { @readers.retain(it => it != press.by) }
}

fn Forum.log(edit self, by: Person, button: Button, texts: [Text], dismissed: Int = 0) {
  if texts.size + dismissed > 0 { @presses.push(Press { by, button, texts, dismissed }) }
}
