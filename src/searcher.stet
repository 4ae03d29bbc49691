// Looks for arrangements beside the screen's loop, so that keys are still read meanwhile.
import cores
import tasks
import ./app { App }
import ./arrange { Answer }
import ./plaza { Plaza }

const asked = tasks.Notify.new()
pub const answered = tasks.Notify.new()

// Only a bug makes a search fail. It mustn't end the program, since the drawing may not be saved.
pub type Reply = answer(Answer) | failure(Text)

pub shared port Searches = Desk { ask, is_asking, unanswered, give_reply, reply }

// The drawing that the app is waiting to hear about, if any, and the reply for that drawing.
pub data Desk { question: Plaza? = none, latest: Reply? = none }

pub fn Desk.ask(edit self, take question: Plaza?) {
  if question == @question { return }

  (@question, @latest) = (question, none)
  asked.wake_all()
}

pub fn Desk.is_asking(self, drawn: Plaza) -> Bool { @question is some(asking) and asking == drawn }

pub fn Desk.unanswered(self) -> Plaza? {
  if @latest is none { @question } else { none }
}

pub fn Desk.give_reply(edit self, drawn: Plaza, take reply: Reply) {
  if not @is_asking(drawn) { return }

  @latest = reply
  answered.wake_all()
}

pub fn Desk.reply(self) -> Reply? { @latest }

// Starts or stops the search as the app wants, and hands it the answer once there is one.
pub fn keep_up_with(edit app: App) {
  Searches.ask(if app.hand is :searching { app.plaza } else { none })
  match Searches.reply() else return {
    :answer(answer) => app.finish_search(answer)
    :failure(why) => {
      app.stop_search()
      app.notice = "The search failed: {why}"
    }
  }
}

// Runs until it's canceled.
pub fn serve() {
  while asked.wait_for_item(() => Searches.unanswered()) is :ok(drawn) {
    reply = tasks.cancel_when(
      () => search(drawn),
      () => { _ = asked.wait_until(() => not Searches.is_asking(drawn)) },
    )

    if reply is some(found) { Searches.give_reply(drawn, found) }
  }
}

// Returns none if it's canceled.
fn search(drawn: Plaza) -> Reply? {
  answer = tasks.isolated(() => cores.compute(() => Answer.of(drawn))) catch tasks.StopReport(why) {
    return if tasks.is_canceled() { none } else { :failure("{why}") }
  }

  :answer(try answer)
}
