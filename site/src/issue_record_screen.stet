// The record of one issue's round, for the secretary. Issues links to the closed ones, and the open
// one has an address too.
import locale
import ../../src/board
import ./layout { Heading, Shell }
import ./progress { Progress }
import ./report_list { ReportList }
import ./street_card { StreetCard }

view IssueRecordScreen(id: Text) at "/issues/{id}" in Shell {
  live record = await Server.board.one(id)

  <Heading
    title={@record.issue.title}
    detail={
      if @record.closed_at is some(at) {
        "Closed on {locale.moment_date(at, :long)}."
      } else {
        "Still open."
      }
    }
  />
  <Progress board={@record}/>
  <div class="streets">
    for street in @record.streets { <StreetCard street={street}/> }
  </div>
  <section><h2>"Reports"</h2><ReportList round_id={id}/></section>
}
