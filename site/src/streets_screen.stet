// Every street, door by door. A printout of this serves as a walking list.
import ../../share/search
import ../../src/account
import ../../src/board
import ./door_search { SearchBox, SearchResults }
import ./layout { Heading, Shell }
import ./progress { NoRound, Progress }
import ./street_card { StreetCard }

view StreetsScreen() at "/streets" in Shell {
  live current = await Server.board.current()
  live me = await Server.account.me()
  var typed = ""
  live words = search.words_of(@typed)

  if @current is some(current) {
    <Heading title="Streets" detail="{current.issue.title}, door by door.">
      <SearchBox typed={edit @typed} has_words={not @words.is_empty()}/>
    </Heading>
    <Progress board={current}/>
    if not @words.is_empty() {
      <SearchResults board={current} words={@words} is_secretary={@me.is_secretary}/>
      return
    }
    <div class="streets">
      for street in current.streets {
        <StreetCard street={street}>
          <a
            class="button end"
            href="/walk/{current.round_id}?street={street.id}"
            aria-label="Report a walk on {street.name}"
          >
            "Report a walk"
          </a>
        </StreetCard>
      }
    </div>
  } else {
    <NoRound/>
  }
}
