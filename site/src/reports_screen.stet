// The reports of the open round, and the record of a closed one.
import locale
import widgets/dialog
import widgets/relative_time { RelativeTime }
import ../../share/house
import ../../src/board
import ../../src/reports { Listed }
import ./layout { Heading, Shell }
import ./progress { NoRound, Progress }
import ./streets_screen { StreetCard }

view ReportsScreen() at "/reports" in Shell {
  live current = await Server.board.current()

  if @current is some(current) {
    <Heading
      title="Reports"
      detail="Who has walked where. A door that's in two reports counts once."
    />
    <ReportList round_id={current.round_id}/>
  } else {
    <NoRound/>
  }
}

view PastRoundScreen(id: Text) at "/issues/{id}" in Shell {
  live past = await Server.board.one(id)

  <Heading
    title={@past.issue.title}
    detail={
      if @past.closed_at is some(at) {
        "Closed on {locale.moment_date(at, :long)}."
      } else {
        "Still open."
      }
    }
  />
  <Progress board={@past}/>
  <div class="streets">
    for street in @past.streets { <StreetCard street={street}/> }
  </div>
  <section><h2>"Reports"</h2><ReportList round_id={id}/></section>
}

view ReportList(round_id: Text) {
  live listed = Server.reports.list(round_id)

  if @listed is some(listed) {
    if listed.is_empty() { <p class="empty">"Nobody has reported a walk."</p> }
    <ul class="list reports">
      for report in listed { <ReportRow round_id={round_id} report={report}/> }
    </ul>
  }
}

view ReportRow(round_id: Text, report: Listed) {
  fn withdraw() {
    detail = "{report.description}. Its doors will count as undelivered, unless another report covers them."
    if await dialog.confirm(
      "Withdraw this report?",
      detail,
      accept: "Withdraw it",
      is_destructive: true,
    ) {
      await Server.reports.withdraw(round_id, report.id)
    }
  }

  <li tabindex="-1" class.withdrawn={report.withdrawn_by is not none}>
    <div>
      <h3>{report.description}</h3>
      <p class="covered">
        "{report.houses.size.with_noun("door", "doors")}: {house.list(report.houses)}"
      </p>
      if report.remark != "" { <p class="remark">"“{report.remark}”"</p> }
      <small>"{report.author} · " <RelativeTime at={report.at} is_past={true}/></small>
    </div>
    if report.withdrawn_by is some(name) { <span class="badge">"Withdrawn by {name}"</span> }
    if report.may_withdraw {
      <button aria-label="Withdraw {report.description}" on.click={await withdraw()}>
        "Withdraw"
      </button>
    }
  </li>
}
