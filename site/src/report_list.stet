// A round's reports, newest first.
import widgets/dialog
import widgets/relative_time { RelativeTime }
import ../../share/house
import ../../src/reports { Listed }

pub view ReportList(round_id: Text) {
  live listed = Server.reports.list(round_id)

  if @listed is some(listed) {
    if listed.is_empty() { <p class="empty">"Nobody has reported a walk."</p> }
    <ul class="list reports">
      for report in listed { <ReportRow round_id={round_id} report={report}/> }
    </ul>
  }
}

view ReportRow(round_id: Text, report: Listed) {
  fn withdraw() {
    detail = "{report.description}. Its doors will count as undelivered, unless another report covers them."
    if await dialog.confirm(
      "Withdraw this report?",
      detail,
      accept: "Withdraw it",
      is_destructive: true,
    ) {
      await Server.reports.withdraw(round_id, report.id)
    }
  }

  <li tabindex="-1" class.withdrawn={report.withdrawn_by is not none}>
    <div>
      <h3>{report.description}</h3>
      <p class="covered">
        "{report.houses.size.with_noun("door", "doors")}: {house.list(report.houses)}"
      </p>
      if report.remark != "" { <p class="remark">"“{report.remark}”"</p> }
      <small>"{report.author} · " <RelativeTime at={report.at} is_past={true}/></small>
    </div>
    if report.withdrawn_by is some(name) { <span class="badge">"Withdrawn by {name}"</span> }
    if report.may_withdraw {
      <button aria-label="Withdraw {report.description}" on.click={await withdraw()}>
        "Withdraw"
      </button>
    }
  </li>
}
