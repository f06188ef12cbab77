// Where the secretary opens and closes each issue's round, and looks back at earlier ones.
import calls { Seen }
import extra/data_table
import widgets/dialog
import ../../share/standing { Board }
import ../../src/board
import ../../src/rounds { Summary }
import ./issue_forms { IssueEditor, NewRoundForm }
import ./layout { Heading, Shell }
import ./progress { DueDate, Progress }

view IssuesScreen() at "/issues" in Shell {
  live current = await Server.board.current()
  live closed = await Server.rounds.closed()

  <Heading title="Issues" detail="Each issue of the newsletter has its own round."/>
  if @current is some(current) {
    <OpenRound current={current} key={current.round_id}/>
  } else {
    <NewRoundForm/>
  }
  <section>
    <header>
      <h2>"Earlier issues"</h2>
      if @current is none and @closed.first() is some(latest) {
        <ReopenButton round={latest}/>
      }
    </header>
    <ClosedRounds closed={@closed}/>
  </section>
}

view ReopenButton(round: Summary) {
  fn reopen() {
    question = "Reopen {round.title}?"
    changes = await Server.rounds.reopening(round.id)
    joined = changes.joined.with_noun("household has", "households have")
    left = changes.left.with_noun("has", "have")
    detail = "The round will follow today's addresses, and its figures with them. Since it closed, {joined} joined and {left} left."
    if await dialog.confirm(question, detail, accept: "Reopen it") {
      // allow(unchecked-edit): This was fetched once, for the question, and is never refreshed.
      await Server.rounds.reopen(Seen.of(changes))
    }
  }

  <button on.click={await reopen()}>"Reopen {round.title}"</button>
}

view OpenRound(current: Board) {
  var is_editing = false

  fn close() {
    (id, left) = (copy current.round_id, current.door_count() - current.count(:delivered))
    detail = if left == 0 {
      "Every door has had its newsletter."
    } else {
      "That leaves {left.with_noun("door", "doors")} without a newsletter, and releases all claims."
    }

    if await dialog.confirm("Close {current.issue.title}?", detail, accept: "Close it") {
      await Server.rounds.close(id)
    }
  }

  <div class="card stack">
    <div class="row">
      <hgroup><h2>{current.issue.title}</h2><DueDate due={current.issue.due}/></hgroup>
      <div class="row end">
        <button on.click={@is_editing = true}>"Edit"</button>
        <button class="primary" on.click={await close()}>"Close the round"</button>
      </div>
    </div>
    <Progress board={current}/>
  </div>
  if @is_editing {
    <IssueEditor id={current.round_id} issue={current.issue} on.close={@is_editing = false}/>
  }
}

view ClosedRounds(closed: List<Summary>) {
  live columns = [
    data_table.column("title", "Issue"),
    data_table.column("closed_at", "Closed"),
    data_table.column("delivered", "Delivered"),
    data_table.column("missed", "Missed"),
  ]
  live table = data_table.table(closed, round => round.id, @columns)

  <data_table.Table
    table={@table}
    label="Earlier issues"
    empty="Closed rounds will be listed here."
  >
    view cell(round, field) {
      match field {
        "title" => <a class="row-link" href="/issues/{round.id}">{round.title}</a>
        else => "{@table.cell_text(round, field)}"
      }
    }
  </data_table.Table>
  if @table.page_count > 1 { <data_table.Footer table={@table}/> }
}
