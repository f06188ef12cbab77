// How far a round has got.
import icons { Icon }
import locale
import time
import ../../share/standing { Board }
import ../../src/account

pub view Progress(board: Board) {
  <div class="progress">
    <dl class="figures">
      <div class="delivered">
        <dt>"Delivered"</dt>
        <dd>"{board.count(:delivered)}" <small>" of {board.door_count()}"</small></dd>
      </div>
      if board.closed_at is none {
        <div class="claimed"><dt>"Claimed"</dt><dd>"{board.count(:claimed)}"</dd></div>
      }
      <div class="missed">
        <dt>
          if board.closed_at is none { "Need someone" } else { "Missed" }
        </dt>
        <dd>"{board.count(:missed)}"</dd>
      </div>
    </dl>
    <div class="bar" aria-hidden="true">
      <span class="delivered" style.flex-grow="{board.count(:delivered)}"></span>
      <span class="claimed" style.flex-grow="{board.count(:claimed)}"></span>
      <span class="missed" style.flex-grow="{board.count(:missed)}"></span>
    </div>
  </div>
}

pub view DueDate(due: time.Date) {
  var today = locale.local_date(Clock.now())

  task follow_the_date {
    loop {
      await sleep(10m)
      @today = locale.local_date(Clock.now())
    }
  }

  <p class="due">
    "Deliver by {locale.date(due, :long)} "
    if @today is some(today) {
      days_left = time.days_between(today, due)
      if days_left < 0 {
        <span class="badge danger">"{(-days_left).with_noun("day", "days")} overdue"</span>
      } else if days_left == 0 {
        <span class="badge warning">"Due today"</span>
      } else {
        <span class="badge">"{days_left.with_noun("day", "days")} left"</span>
      }
    }
  </p>
}

pub view NoRound() {
  live me = Server.account.me()

  <div class="empty">
    <Icon name={icons.newspaper}/>
    <h1>"No round is open"</h1>
    if @me?.is_secretary == true {
      <p>"Bring the addresses up to date, and open a round when the next issue is printed."</p>
      <div class="row">
        <a class="button" href="/addresses">"Check the addresses"</a>
        <a class="button primary" href="/issues">"Open a round"</a>
      </div>
    } else {
      <p>"Put your feet up. The secretary will open one when the next issue is printed."</p>
    }
  </div>
}
