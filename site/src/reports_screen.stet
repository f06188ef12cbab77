// The reports of the open round.
import ../../src/board
import ./layout { Heading, Shell }
import ./progress { NoRound }
import ./report_list { ReportList }

view ReportsScreen() at "/reports" in Shell {
  live current = await Server.board.current()

  if @current is some(current) {
    <Heading
      title="Reports"
      detail="Who has walked where. A door that's in two reports counts once."
    />
    <ReportList round_id={current.round_id}/>
  } else {
    <NoRound/>
  }
}
